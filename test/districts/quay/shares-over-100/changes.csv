change,action,parcel,weight
plat-1,retire,L,
plat-1,create,L1,3
plat-1,create,L2,1
