agreement,lifetime_cap
streets,60000.50
kiosk,3000.00
lofts,120000.00
garage,30000.00
