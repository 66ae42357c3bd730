parcel,base
E,200000.00
F,100000.00
G,200000.00
