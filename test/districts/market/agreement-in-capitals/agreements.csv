agreement,developer,priority,lifetime_cap,annual_cap
Garage,Park Co,1,15000.00,
