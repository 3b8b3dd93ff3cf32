item,quantity,unit
Rice,10,lb
Lentils,4,lb
Cooking oil,1,l
Tuna,6,can
Water,5,gal
Soap,4,each
Blanket,2,each
