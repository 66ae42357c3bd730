Parcel        Base
A       100,000.00
B       100,000.00
C       100,000.00
D       100,000.00
Total   400,000.00
