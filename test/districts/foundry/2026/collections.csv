parcel,tax_year,amount
A,2025,8000.01
B,2024,-50000.00
A,2024,-8000.00
C,2025,4000.00
D,2025,700.00
D,2025,-700.00
D,2024,-600.00
