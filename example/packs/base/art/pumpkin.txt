A stand-in for pumpkin..
A stand-in for pumpkin..
A stand-in for pumpkin..
A stand-in for pumpkin..
A stand-in for pumpkin..
A stand-in for pumpkin..
A stand-in for pumpkin..
A stand-in for pumpkin..
A stand-in for pumpkin..
A stand-in for pumpkin..
A stand-in for pumpkin..
A stand-in for pumpkin..
A stand-in for pumpkin..
A stand-in for pumpkin..
A stand-in for pumpkin..
A stand-in for pumpkin..
A stand-in for pumpkin..
A stand-in for pumpkin..
A stand-in for pumpkin..
A stand-in for pumpkin..
