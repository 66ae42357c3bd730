agreement,reference,amount
garage,G-1,20000.00
pier,P-1,20000.00
