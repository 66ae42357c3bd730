parcel,tax_year,amount
G,2027,104000.00
H,2027,16000.00
L1,2027,12000.00
L2,2027,4000.00
X,2027,20000.00
