parcel,tax_year,value
A,2025,200000.00
B,2025,250000.00
C,2025,500000.00
D,2025,300000.00
