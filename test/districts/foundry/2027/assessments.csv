parcel,tax_year,value
A,2027,200000.00
B1,2027,150000.00
B2,2027,100000.00
C,2027,500000.00
D,2027,300000.00
