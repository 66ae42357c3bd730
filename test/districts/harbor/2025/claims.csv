agreement,reference,amount
pier,P-2,20000.00
