agreement,developer,priority,lifetime_cap,annual_cap,project,share
garage,Park Co,1,20000.00,,,
kiosk,Quay Co,1,3000.00,,quay,100
lofts,Mill Street LLC,2,100000.00,,mill,80
streets,Public Works,3,200000.00,25000.00,,
