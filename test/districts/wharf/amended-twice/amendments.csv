agreement,lifetime_cap
garage,25000.00
garage,30000.00
