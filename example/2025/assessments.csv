parcel,tax_year,value
10-100,2025,2000000
10-201,2025,600000
10-202,2025,250000
10-500,2025,750000
