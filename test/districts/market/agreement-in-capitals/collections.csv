parcel,tax_year,amount
A,2025,11000.00
B,2025,11000.00
