parcel,tax_year,amount
A,2024,2000.00
B,2024,1000.00
