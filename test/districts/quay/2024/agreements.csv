agreement,developer,priority,lifetime_cap,annual_cap,project,share
hotel,Inn Co,1,50000.00,,inn,80
lofts,Mill Street LLC,2,100000.00,,mill,75
streets,Public Works,2,200000.00,30000.00,,
kiosk,Quay Co,1,3000.00,,quay,100
