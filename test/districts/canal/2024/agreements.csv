agreement,developer,priority,lifetime_cap,annual_cap
lofts,Mill Street LLC,1,100000.00,
