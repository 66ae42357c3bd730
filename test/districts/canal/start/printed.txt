Parcel        Base
E       200,000.00
F       100,000.00
G       200,000.00
Total   500,000.00
