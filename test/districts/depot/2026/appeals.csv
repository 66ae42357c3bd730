parcel,tax_year,new_value
D,2024,300000.00
A,2024,350000.00
