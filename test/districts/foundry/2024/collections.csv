parcel,tax_year,amount
A,2024,8000.00
B,2024,4000.00
C,2024,21000.00
D,2024,12500.00
