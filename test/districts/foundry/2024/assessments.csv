parcel,tax_year,value
A,2024,200000.00
B,2024,250000.00
C,2024,500000.00
D,2024,300000.00
