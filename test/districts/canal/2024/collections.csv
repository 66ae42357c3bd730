parcel,tax_year,amount
E,2024,4000.00
F,2024,4000.00
G,2024,4000.00
