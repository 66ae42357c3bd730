parcel,tax_year,amount
G,2025,24000.00
H,2025,6000.02
L1,2025,32000.00
L2,2025,16000.00
M,2025,8000.00
N,2025,12000.00
