Packing order for 230 households on 2027-01-08

Pull from stock
  Item         Lot   Expires     Take
  Rice         A-02  2027-05-15  28 sack
  Rice         A-01  2027-11-30  7 quintal + 56.76 lb
  Lentils      A-04  2028-06-30  17 sack
  Cooking oil  B-02  2027-04-10  37.85 l
  Cooking oil  B-01  2027-12-31  17 case + 8.54 l
  Tuna         B-04  2029-03-31  28 case + 36 can
  Water        C-02  2027-07-01  500 gal
  Water        C-01  2028-01-31  2 pallet + 193.51 gal
  Soap         D-01  never       12 box + 56 each
  Blanket      D-02  never       18 bale
  Beans        A-05  2027-08-20  70 lb
  Sheet        D-04  never       30 each

Put in each kit
  For          Kits     Give
  Rice         1-230    Rice 10 lb
  Lentils      1-212    Lentils 4 lb
  Lentils      213      Lentils 2 lb + Beans 2 lb
  Lentils      214-230  Beans 4 lb
  Cooking oil  1-230    Cooking oil 1 l
  Tuna         1-230    Tuna 6 can
  Water        1-230    Water 5 gal
  Soap         1-230    Soap 4 each
  Blanket      1-225    Blanket 2 each
  Blanket      226-230  Sheet 6 each

Afterwards the depot can fully supply 7 households.

In stock, but neither in the kit nor a substitute: Winter coats
