parcel,tax_year,value
E,2025,100000.00
F,2025,200000.00
G,2025,100000.00
