agreement,reference,amount
lofts,L-2,15000.00
