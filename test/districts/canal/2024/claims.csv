agreement,reference,amount
lofts,L-1,100000.00
