parcel,tax_year,amount
