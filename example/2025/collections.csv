parcel,tax_year,amount
10-100,2025,84000
10-201,2025,25200
10-500,2025,31500
10-200,2024,13000
