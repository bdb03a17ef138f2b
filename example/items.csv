sku,floor,price,discount,coupons
tea,60,80,10%,
pot,150,260,30%,
cup,25,25,,no
tray,30,,,
