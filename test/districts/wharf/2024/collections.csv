parcel,tax_year,amount
G,2024,84000.00
K,2024,14000.00
L,2024,34000.00
