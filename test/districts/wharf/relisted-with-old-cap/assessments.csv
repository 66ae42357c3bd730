parcel,tax_year,value
G,2026,2100000.00
K,2026,350000.00
L,2026,850000.00
