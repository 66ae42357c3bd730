agreement,developer,priority,lifetime_cap,annual_cap
garage,Park Co,1,15000.00,
streets,Public Works,2,200000.00,
