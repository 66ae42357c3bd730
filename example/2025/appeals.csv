parcel,tax_year,new_value
10-100,2024,1900000
