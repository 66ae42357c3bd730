parcel,tax_year,amount
G,2026,84000.00
K,2026,14000.00
L,2026,34000.00
