agreement,reference,amount
pier,P-1,5000.00
