agreement,lifetime_cap
garage,30000.00
