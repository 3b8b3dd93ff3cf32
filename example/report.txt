On 2027-01-08 the depot can fully supply 237 households.
Limited by: Cooking oil

Month by month, if no stock arrives or leaves
  Date        Households  Limited by                Lots newly too near expiry
  2027-01-08         237  Cooking oil
  2027-02-08         237  Cooking oil
  2027-03-08         237  Cooking oil
  2027-04-08         199  Cooking oil               Cooking oil
  2027-05-08         199  Cooking oil               Rice
  2027-06-08         199  Cooking oil               Water
  2027-07-08         199  Cooking oil
  2027-08-08         199  Cooking oil               Beans
  2027-09-08         199  Cooking oil               Sardines
  2027-10-08         199  Cooking oil
  2027-11-08          79  Rice                      Rice
  2027-12-08           0  Cooking oil               Cooking oil
  2028-01-08           0  Rice, Cooking oil, Water  Water, Pasta

Purchases that raise the count most (pick one list; each goes until the next item runs out)
  Households  Gain  Buy          Amount  Unit
         278   +41  Cooking oil       4  case
         306   +69  Cooking oil       7  case
                    Blanket          56  each
         413  +176  Cooking oil      17  case
                    Tuna             14  case
                    Blanket         270  each
         432  +195  Rice              2  quintal
                    Cooking oil      18  case
                    Tuna             16  case
                    Blanket         308  each
         450  +213  Rice              4  quintal
                    Lentils           2  sack
                    Cooking oil      20  case
                    Tuna             18  case
                    Blanket         344  each
For any other number of households, use --target.

Households that each kit item could serve, taken alone
  Item         Per kit  Unit  Own stock  With substitutes
  Rice              10  lb          334               413
  Lentils            4  lb          212               432
  Cooking oil        1  l           237               237
  Tuna               6  can         240               306
  Water              5  gal         465               465
  Soap               4  each        450               450
  Blanket            2  each        225               278

Substitutes that the count relies on
  Give   Amount  Unit  In place of  Amount  Unit
  Beans      98  lb    Lentils          98  lb
  Sheet      72  each  Blanket          24  each

Stock (Expiring means expired, or with under 30 days left)
  Item         Unit    Usable  Reserved  Damaged  Expiring
  Rice         lb    3,343.23       400   110.23         0
  Lentils      lb         850         0       50         0
  Cooking oil  l       237.65         0     16.2       162
  Tuna         can      1,440         0        0         0
  Water        gal   2,325.95    228.24        0         0
  Soap         each     1,800         0        0         0
  Blanket      each       450        50      100         0
  Pasta        lb      992.08         0        0         0
  Beans        lb      881.84         0        0         0
  Sardines     each       600         0        0         0
  Sheet        each       320         0        0         0

In stock, but neither in the kit nor a substitute: Winter coats
