A stand-in for font.....
A stand-in for font.....
A stand-in for font.....
A stand-in for font.....
