A stand-in for town.....
A stand-in for town.....
A stand-in for town.....
A stand-in for town.....
A stand-in for town.....
A stand-in for town.....
A stand-in for town.....
A stand-in for town.....
A stand-in for town.....
A stand-in for town.....
A stand-in for town.....
A stand-in for town.....
A stand-in for town.....
A stand-in for town.....
A stand-in for town.....
A stand-in for town.....
A stand-in for town.....
A stand-in for town.....
A stand-in for town.....
A stand-in for town.....
A stand-in for town.....
A stand-in for town.....
A stand-in for town.....
A stand-in for town.....
A stand-in for town.....
A stand-in for town.....
A stand-in for town.....
A stand-in for town.....
A stand-in for town.....
A stand-in for town.....
A stand-in for town.....
A stand-in for town.....
A stand-in for town.....
A stand-in for town.....
A stand-in for town.....
A stand-in for town.....
A stand-in for town.....
A stand-in for town.....
A stand-in for town.....
A stand-in for town.....
A stand-in for town.....
A stand-in for town.....
A stand-in for town.....
A stand-in for town.....
A stand-in for town.....
A stand-in for town.....
A stand-in for town.....
A stand-in for town.....
A stand-in for town.....
A stand-in for town.....
A stand-in for town.....
A stand-in for town.....
A stand-in for town.....
A stand-in for town.....
A stand-in for town.....
A stand-in for town.....
A stand-in for town.....
A stand-in for town.....
A stand-in for town.....
A stand-in for town.....
A stand-in for town.....
A stand-in for town.....
A stand-in for town.....
A stand-in for town.....
A stand-in for town.....
A stand-in for town.....
A stand-in for town.....
A stand-in for town.....
A stand-in for town.....
A stand-in for town.....
A stand-in for town.....
A stand-in for town.....
A stand-in for town.....
A stand-in for town.....
A stand-in for town.....
A stand-in for town.....
A stand-in for town.....
A stand-in for town.....
A stand-in for town.....
A stand-in for town.....
A stand-in for town.....
A stand-in for town.....
A stand-in for town.....
A stand-in for town.....
A stand-in for town.....
A stand-in for town.....
A stand-in for town.....
A stand-in for town.....
A stand-in for town.....
A stand-in for town.....
A stand-in for town.....
A stand-in for town.....
A stand-in for town.....
A stand-in for town.....
A stand-in for town.....
A stand-in for town.....
A stand-in for town.....
A stand-in for town.....
A stand-in for town.....
A stand-in for town.....
A stand-in for town.....
A stand-in for town.....
A stand-in for town.....
A stand-in for town.....
A stand-in for town.....
A stand-in for town.....
A stand-in for town.....
A stand-in for town.....
A stand-in for town.....
A stand-in for town.....
A stand-in for town.....
A stand-in for town.....
A stand-in for town.....
A stand-in for town.....
A stand-in for town.....
A stand-in for town.....
A stand-in for town.....
A stand-in for town.....
A stand-in for town.....
A stand-in for town.....
