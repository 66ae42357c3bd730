change,action,parcel,weight
plat-2,retire,M,
plat-2,retire,N,
plat-2,create,X,
