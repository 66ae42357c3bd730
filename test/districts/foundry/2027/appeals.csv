parcel,tax_year,new_value
B,2024,200000.00
