parcel,tax_year,value
A,2025,1100000.00
B,2025,1100000.00
