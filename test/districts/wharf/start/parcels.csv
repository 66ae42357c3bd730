parcel,base
G,100000.00
K,100000.00
L,100000.00
