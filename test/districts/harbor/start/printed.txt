Parcel        Base
A       100,000.00
B       200,000.00
Total   300,000.00
