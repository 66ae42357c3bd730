agreement,developer,priority,lifetime_cap,annual_cap,project,share
lofts,Mill Street LLC,2,100000.00,,mill,75
garage,Park Co,3,20000.00,2000.00,mill,12.5
pier,Quay Co,3,20000.00,,quay,100
