agreement,reference,amount
pier,p-1,-5000.00
