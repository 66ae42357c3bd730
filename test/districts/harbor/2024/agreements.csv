agreement,developer,priority,lifetime_cap,annual_cap
pier,Pier Co,1,50000.00,
