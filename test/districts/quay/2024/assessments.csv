parcel,tax_year,value
G,2024,600000.00
H,2024,90000.00
L,2024,1100000.00
M,2024,200000.00
N,2024,300000.00
