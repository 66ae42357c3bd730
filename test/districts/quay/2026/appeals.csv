parcel,tax_year,new_value
L,2024,600000.00
G,2025,500000.00
