agreement,developer,priority,lifetime_cap,annual_cap
plaza,Plaza Co,2,20000.00,
lofts,Mill Street LLC,1,10000.00,
garage,Park Co,2,60000.00,
