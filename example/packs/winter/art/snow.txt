A stand-in for snow.....
A stand-in for snow.....
A stand-in for snow.....
A stand-in for snow.....
A stand-in for snow.....
A stand-in for snow.....
A stand-in for snow.....
A stand-in for snow.....
A stand-in for snow.....
A stand-in for snow.....
A stand-in for snow.....
A stand-in for snow.....
A stand-in for snow.....
A stand-in for snow.....
A stand-in for snow.....
A stand-in for snow.....
A stand-in for snow.....
A stand-in for snow.....
A stand-in for snow.....
A stand-in for snow.....
A stand-in for snow.....
A stand-in for snow.....
A stand-in for snow.....
A stand-in for snow.....
A stand-in for snow.....
A stand-in for snow.....
A stand-in for snow.....
A stand-in for snow.....
A stand-in for snow.....
A stand-in for snow.....
