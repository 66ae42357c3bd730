Parcel        Base
G       100,000.00
H       100,000.00
L       100,000.00
M       100,000.00
N       100,000.00
Total   500,000.00
