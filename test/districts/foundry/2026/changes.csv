change,action,parcel,weight
plat-1,retire,B,
plat-1,create,B1,1
plat-1,create,B2,1
