parcel,tax_year,amount
G,2024,24000.00
H,2024,3600.00
L,2024,44000.00
N,2024,12000.00
