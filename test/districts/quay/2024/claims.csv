agreement,reference,amount
hotel,H-1,50000.00
lofts,L-1,100000.00
streets,S-1,30000.00
kiosk,K-1,3000.00
