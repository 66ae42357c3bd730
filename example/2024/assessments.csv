parcel,tax_year,value
10-100,2024,2400000
10-200,2024,650000
10-300,2024,50000
10-400,2024,175000
