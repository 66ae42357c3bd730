parcel,tax_year,amount
A,2024,11000.00
B,2024,11000.00
