parcel,tax_year,amount
B,2024,60000.00
A,2024,8000.00
B,2025,10000.00
C,2025,20000.00
D,2025,12000.00
