parcel,tax_year,new_value
N,2026,250000.00
