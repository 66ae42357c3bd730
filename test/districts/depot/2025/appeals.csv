parcel,tax_year,new_value
A,2024,400000.00
B,2024,300000.00
C,2024,600000.00
D,2024,150000.00
