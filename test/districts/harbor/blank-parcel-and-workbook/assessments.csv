parcel,tax_year,value
A1,2025,400000.00
B,2025,700000.00
C,2025,330000.00
