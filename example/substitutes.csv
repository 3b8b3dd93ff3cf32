item,quantity,unit,substitute,substitute_quantity,substitute_unit
Rice,1,lb,Pasta,1.25,lb
Lentils,1,lb,Beans,1,lb
Tuna,2,can,Sardines,3,each
Blanket,1,each,Sheet,3,each
