agreement,reference,amount
garage,G-1,15000.00
streets,g-1,90000.00
