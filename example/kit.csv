item,quantity,unit,buy_in
Rice,10,lb,quintal
Lentils,4,lb,sack
Cooking oil,1,l,case
Tuna,6,can,case
Water,5,gal,case
Soap,4,each,box
Blanket,2,each,
