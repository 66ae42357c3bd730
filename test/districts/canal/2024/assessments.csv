parcel,tax_year,value
E,2024,100000.00
F,2024,200000.00
G,2024,100000.00
