parcel,base
A,100000.00
B,100000.00
