parcel,tax_year,amount
A1,2025,16000.00
B,2025,28000.00
C,2025,13200.00
A2,2024,11000.00
B,2024,14000.00
