parcel,tax_year,value
G,2027,2600000.00
H,2027,400000.00
L1,2027,300000.00
L2,2027,100000.00
X,2027,500000.00
