levy,mills
City,10
County,10
Schools,15
SCHOOLS,5
