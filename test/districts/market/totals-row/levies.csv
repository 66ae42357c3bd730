levy,mills
City,10
Total,10
