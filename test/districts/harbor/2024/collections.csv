parcel,tax_year,amount
A1,2024,16000.00
A2,2024,1000.00
A3,2024,1200.00
B,2024,14000.00
