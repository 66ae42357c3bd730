agreement,reference,amount
garage,G-1,32000.00
kiosk,K-1,5000.00
lofts,L-1,100000.00
streets,S-1,90000.00
