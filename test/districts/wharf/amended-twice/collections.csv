parcel,tax_year,amount
G,2025,84000.00
K,2025,14000.00
L,2025,34000.00
