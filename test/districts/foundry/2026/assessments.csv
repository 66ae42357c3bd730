parcel,tax_year,value
A,2026,200000.00
B1,2026,150000.00
B2,2026,100000.00
C,2026,500000.00
D,2026,300000.00
