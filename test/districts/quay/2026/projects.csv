project,parcel
inn,G
