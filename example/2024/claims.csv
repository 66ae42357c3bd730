agreement,reference,amount
mill-lofts,ML-1,85000
garage,G-1,60000
facades,F-1,20000
