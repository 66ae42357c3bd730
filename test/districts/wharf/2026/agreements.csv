agreement,developer,priority,lifetime_cap,annual_cap,project,share
pier,Quay Co,2,20000.00,,quay,50
