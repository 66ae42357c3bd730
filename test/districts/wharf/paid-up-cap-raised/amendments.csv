agreement,lifetime_cap
kiosk,5000.00
