parcel,tax_year,value
A1,2024,400000.00
A2,2024,300000.00
A3,2024,30000.00
B,2024,700000.00
