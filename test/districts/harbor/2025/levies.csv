levy,mills
City,10
County,10
Schools,20
