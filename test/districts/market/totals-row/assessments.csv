parcel,tax_year,value
A,2024,1100000.00
B,2024,1100000.00
