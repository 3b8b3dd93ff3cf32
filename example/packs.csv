item,pack,quantity,unit
Rice,quintal,100,lb
Rice,sack,25,kg
Pasta,case,20,bag
Pasta,bag,500,g
Lentils,sack,50,lb
Cooking oil,case,12,bottle
Cooking oil,bottle,900,ml
Tuna,case,48,can
Tuna,can,1,each
Water,pallet,60,case
Water,case,24,bottle
Water,bottle,600,ml
Soap,box,72,each
Blanket,bale,25,each
