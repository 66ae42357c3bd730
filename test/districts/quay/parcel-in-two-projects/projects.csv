project,parcel
inn,L2
