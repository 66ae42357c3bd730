levy,mills
City,16
County,10
Schools,16
