parcel,base
G,100000.00
H,100000.00
L,100000.00
M,100000.00
N,100000.00
