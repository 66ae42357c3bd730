parcel,tax_year,amount
,2025,16000.00
