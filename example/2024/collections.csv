parcel,tax_year,amount
10-100,2024,48000
10-100,2024,48000
10-200,2024,13000
10-300,2024,2000
10-400,2024,7000
