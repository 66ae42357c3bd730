parcel,tax_year,value
G,2025,2100000.00
K,2025,350000.00
L,2025,850000.00
