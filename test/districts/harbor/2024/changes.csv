change,action,parcel,weight
split,retire,A,
split,create,A1,1
split,create,A2,1
split,create,A3,1
