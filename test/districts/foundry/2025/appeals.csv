parcel,tax_year,new_value
C,2024,400000.00
D,2024,310000.00
