agreement,lifetime_cap,annual_cap
streets,150000.00,5000.00
