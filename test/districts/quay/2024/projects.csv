project,parcel
quay,N
mill,M
mill,L
inn,H
