parcel,tax_year,value
G,2025,600000.00
H,2025,150000.50
L1,2025,800000.00
L2,2025,400000.00
M,2025,200000.00
N,2025,300000.00
