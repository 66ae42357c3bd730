parcel,tax_year,amount
A,2026,8000.00
