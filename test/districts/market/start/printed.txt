Parcel        Base
A       100,000.00
B       100,000.00
Total   200,000.00
