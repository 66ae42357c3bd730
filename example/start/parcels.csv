parcel,base
10-100,400000
10-200,150000
10-300,50000
10-400,200000
