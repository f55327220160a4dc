A stand-in for prices...
A stand-in for prices...
A stand-in for prices...
