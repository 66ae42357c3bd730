levy,mills
City,15
County,10
Schools,15
