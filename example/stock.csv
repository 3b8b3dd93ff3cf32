lot,item,quantity,unit,expires,reserved,damaged
A-01,Rice,22,quintal,2027-11-30,4,
A-02,Rice,30,sack,2027-05-15,,2
A-03,Pasta,45,case,2028-02,,
A-04,Lentils,18,sack,2028-06-30,,1
A-05,Beans,400,kg,2027-08-20,,
B-01,Cooking oil,20,case,2027-12-31,,1.5
B-02,Cooking oil,10,gal,2027-04-10,,
B-03,Cooking oil,15,case,2027-01-28,,
B-04,Tuna,30,case,2029-03-31,,
B-05,Sardines,600,each,2027-09-30,,
C-01,Water,9,pallet,2028-01-31,1,
C-02,Water,500,gal,2027-07-01,,
D-01,Soap,25,box,never,,
D-02,Blanket,20,bale,never,2,
D-03,Blanket,4,bale,never,,all
D-04,Sheet,320,each,never,,
E-01,Winter coats,12,box,,,
