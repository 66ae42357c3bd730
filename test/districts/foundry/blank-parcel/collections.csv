parcel,tax_year,amount
B,2025,10000.00
,2025,8000.00
