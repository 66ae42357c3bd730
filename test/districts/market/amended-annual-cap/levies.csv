levy,mills
City,10
