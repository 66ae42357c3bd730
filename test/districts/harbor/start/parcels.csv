parcel,base
A,100000.00
B,200000.00
