agreement,reference,amount
Garage,G-1,15000.00
