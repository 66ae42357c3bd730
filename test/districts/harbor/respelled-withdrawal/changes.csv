change,action,parcel,weight
merger,retire,A2,
merger,retire,A3,
merger,create,C,
