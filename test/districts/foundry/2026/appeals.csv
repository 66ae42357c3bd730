parcel,tax_year,new_value
C,2025,600000.00
