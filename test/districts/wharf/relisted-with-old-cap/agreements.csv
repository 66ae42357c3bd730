agreement,developer,priority,lifetime_cap,annual_cap
garage,Park Co,1,20000.00,
