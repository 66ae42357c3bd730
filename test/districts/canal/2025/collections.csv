parcel,tax_year,amount
G,2024,6000.00
