parcel,base
A,100000.00
B,100000.00
C,100000.00
D,100000.00
