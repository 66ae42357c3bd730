parcel,tax_year,value
G,2026,2600000.00
H,2026,400000.00
L1,2026,150000.00
L2,2026,50000.00
M,2026,200000.00
N,2026,300000.00
