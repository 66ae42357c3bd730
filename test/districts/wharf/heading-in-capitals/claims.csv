agreement,reference,amount
pier,P-1,20000.00
