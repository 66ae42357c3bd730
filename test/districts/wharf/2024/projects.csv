project,parcel
quay,K
mill,L
