agreement,developer,priority,lifetime_cap,annual_cap,Project,Share
pier,Quay Co,2,20000.00,,quay,50
