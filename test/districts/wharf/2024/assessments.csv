parcel,tax_year,value
G,2024,2100000.00
K,2024,350000.00
L,2024,850000.00
