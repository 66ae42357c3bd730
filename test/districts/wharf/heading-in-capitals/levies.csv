levy,mills
City,20
Schools,20
