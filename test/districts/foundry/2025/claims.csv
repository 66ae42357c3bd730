agreement,reference,amount
garage,G-2,-5000.00
