change,action,parcel,weight
plat-7,retire,10-200,
plat-7,create,10-201,0.5
plat-7,create,10-202,0.25
plat-8,retire,10-300,
plat-8,retire,10-400,
plat-8,create,10-500,
