project,parcel
mill,M
