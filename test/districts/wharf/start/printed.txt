Parcel        Base
G       100,000.00
K       100,000.00
L       100,000.00
Total   300,000.00
