parcel,tax_year,amount
A,2024,4000.00
B,2024,7000.00
D,2024,6000.00
C,2024,-11000.00
