agreement,reference,amount
garage,G-2,15000
