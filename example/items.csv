sku,floor,price,discount
tea,60,80,10%
pot,150,260,30%
cup,25,35,
tray,30,,
