agreement,reference,amount
plaza,P-1,20000.00
lofts,L-1,10000.00
garage,G-1,60000.00
