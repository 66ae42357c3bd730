parcel,tax_year,new_value
E,2024,400000.00
F,2024,400000.00
G,2024,400000.00
