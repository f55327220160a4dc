A stand-in for theme....
A stand-in for theme....
A stand-in for theme....
A stand-in for theme....
A stand-in for theme....
A stand-in for theme....
A stand-in for theme....
A stand-in for theme....
A stand-in for theme....
A stand-in for theme....
A stand-in for theme....
A stand-in for theme....
A stand-in for theme....
A stand-in for theme....
A stand-in for theme....
A stand-in for theme....
A stand-in for theme....
A stand-in for theme....
A stand-in for theme....
A stand-in for theme....
A stand-in for theme....
A stand-in for theme....
A stand-in for theme....
A stand-in for theme....
A stand-in for theme....
A stand-in for theme....
A stand-in for theme....
A stand-in for theme....
A stand-in for theme....
A stand-in for theme....
A stand-in for theme....
A stand-in for theme....
A stand-in for theme....
A stand-in for theme....
A stand-in for theme....
A stand-in for theme....
A stand-in for theme....
A stand-in for theme....
A stand-in for theme....
A stand-in for theme....
A stand-in for theme....
A stand-in for theme....
A stand-in for theme....
A stand-in for theme....
A stand-in for theme....
A stand-in for theme....
A stand-in for theme....
A stand-in for theme....
A stand-in for theme....
A stand-in for theme....
A stand-in for theme....
A stand-in for theme....
A stand-in for theme....
A stand-in for theme....
A stand-in for theme....
A stand-in for theme....
A stand-in for theme....
A stand-in for theme....
A stand-in for theme....
A stand-in for theme....
A stand-in for theme....
A stand-in for theme....
A stand-in for theme....
A stand-in for theme....
A stand-in for theme....
A stand-in for theme....
A stand-in for theme....
A stand-in for theme....
A stand-in for theme....
A stand-in for theme....
A stand-in for theme....
A stand-in for theme....
A stand-in for theme....
A stand-in for theme....
A stand-in for theme....
A stand-in for theme....
A stand-in for theme....
A stand-in for theme....
A stand-in for theme....
A stand-in for theme....
