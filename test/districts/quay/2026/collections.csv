parcel,tax_year,amount
G,2026,104000.00
H,2026,16000.00
L1,2026,6000.00
L2,2026,2000.00
M,2026,8000.00
N,2026,12000.00
