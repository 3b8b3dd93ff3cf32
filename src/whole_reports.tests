// Reports as the command prints them: first on plain stock and purchases, and then on substitutes.
import random
import server/scenarios { run_command, write_file }
import ./printed { ranked_goals, table_rows }
import ./rows { Rows, output_of, stock_header }

test "a lot that's a day short of the margin shows as expiring, apart from what's reserved"
    with scenarios {
  depot = Rows {
    kit: ["Rice,5,lb", "Soap,2,each"],
    stock: ["R1,Rice,52,lb,2027-11-30,,", "R2,Rice,40,lb,2027-02-06,5,", "S1,Soap,21,each,never,,"],
  }

  depot.install(() => {
    expect output_of("--months 0") == """
      On 2027-01-08 the depot can fully supply 10 households.
      Limited by: Rice, Soap

      Purchases to supply 11 households
        Buy   Amount  Unit
        Rice       3  lb
        Soap       1  each
      For any other number of households, use --target.

      Households that each kit item could serve, taken alone
        Item  Per kit  Unit  Own stock  With substitutes
        Rice        5  lb           10                10
        Soap        2  each         10                10

      Stock (Expiring means expired, or with under 30 days left)
        Item  Unit  Usable  Reserved  Damaged  Expiring
        Rice  lb        52         5        0        35
        Soap  each      21         0        0         0

      """
  })
}

test "a report in Spanish units keeps to the ends of months, and buys whole packs" with scenarios {
  depot = Rows {
    kit: ["Rice,10,lb,quintal", "Soap,4,each,box"],
    has_buy_in: true,
    packs: ["Rice,quintal,100,libra", "Soap,box,6,docena"],
    stock: [
      "R1,Rice,1,quintal,2028-04,,", "R2,Rice,2,quintal,2029-01-31,,", "S1,Soap,2,box,never,,",
    ],
  }

  depot.install(() => {
    ran = run_command("d --date 2028-01-31 --months 2 --target 45")
    expect ran.exit_code == 0 and ran.stderr == ""
    expect ran.stdout == """
      On 2028-01-31 the depot can fully supply 30 households.
      Limited by: Rice

      Month by month, if no stock arrives or leaves
        Date        Households  Limited by  Lots newly too near expiry
        2028-01-31          30  Rice
        2028-02-29          30  Rice
        2028-03-31          20  Rice        Rice

      Purchases to supply 45 households
        Buy   Amount  Unit
        Rice       2  quintal
        Soap       1  box

      Households that each kit item could serve, taken alone
        Item  Per kit  Unit  Own stock  With substitutes
        Rice       10  lb           30                30
        Soap        4  each         36                36

      Stock (Expiring means expired, or with under 30 days left)
        Item  Unit  Usable  Reserved  Damaged  Expiring
        Rice  lb       300         0        0         0
        Soap  each     144         0        0         0

      """
  })
}

test "an empty depot is told what one kit takes" with scenarios {
  Rows { kit: ["Rice,5,lb", "Soap,2,each"] }.install(() => {
    write_file("d/stock.csv", stock_header)
    output = run_command("d").stdout
    expect output.contains("supply 0 households.\nLimited by: Rice, Soap\n")
    expect output.contains("""
      Purchases to supply 1 household
        Buy   Amount  Unit
        Rice       5  lb
        Soap       2  each
      """)
  })
}

test "a list that gains just one household comes first" with scenarios {
  depot = Rows {
    kit: ["Rice,2,kg", "Oil,1,l", "Soap,1,each"],
    stock: ["A,Rice,20,kg,2028-01-31,,", "B,Oil,11,l,2028-01-31,,", "C,Soap,20,each,never,,"],
  }

  depot.install(() => {
    expect output_of("--months 0") == """
      On 2027-01-08 the depot can fully supply 10 households.
      Limited by: Rice

      Purchases that raise the count most (pick one list; each goes until the next item runs out)
        Households  Gain  Buy   Amount  Unit
                11    +1  Rice       2  kg
                20   +10  Rice      20  kg
                          Oil        9  l
      For any other number of households, use --target.

      Households that each kit item could serve, taken alone
        Item  Per kit  Unit  Own stock  With substitutes
        Rice        2  kg           10                10
        Oil         1  l            11                11
        Soap        1  each         20                20

      Stock (Expiring means expired, or with under 30 days left)
        Item  Unit  Usable  Reserved  Damaged  Expiring
        Rice  kg        20         0        0         0
        Oil   l         11         0        0         0
        Soap  each      20         0        0         0

      """
  })
}

test "there's a ranked list for each count at which an item runs out, up to five" (seed: u64)
    with scenarios {
  set_time_limit(120s)
  var rng = random.new(seed)
  held = List.filled_by(2 + rng.below(9), _ => rng.below(10))
  depot = Rows {
    kit: List.filled_by(held.size, item => "Item{item},1,each"),
    stock: List.filled_by(held.size, item => "A,Item{item},{held[item]},each,never,,"),
  }

  depot.install(() => {
    counts = Set.of(held).keys().sorted()
    expect ranked_goals(run_command("d --months 0").stdout) == counts[1..].first_items(5)
  })
}

test "a substitute isn't rounded away in a large pack" with scenarios {
  depot = Rows {
    kit: ["Water,20,l", "Soap,1,each", "Pot,1,each"],
    packs: ["Bottled,pallet,1000,l", "Bar,box,144,each"],
    substitutes: ["Water,1000,l,Bottled,1,pallet", "Soap,144,each,Bar,1,box"],
    stock: [
      "A,Water,191,l,never,,", "B,Bottled,2,pallet,never,,", "C,Soap,9,each,never,,",
      "D,Bar,1,box,never,,", "E,Pot,10,each,never,,",
    ],
  }

  depot.install(() => {
    expect table_rows(run_command("d").stdout, "Substitutes that")
      == [["Bottled", "9", "l", "Water", "9", "l"], ["Bar", "1", "each", "Soap", "1", "each"]]
  })
}

test "a can and loose beans make up one household's line" with scenarios {
  depot = Rows {
    kit: ["Beans,500,g"],
    stock: ["A,Beans,10,kg,2028-01-31,,", "B,Canned beans,100,each,2029-01-31,,"],
    substitutes: ["Beans,400,g,Canned beans,1,each"],
  }

  depot.install(() => {
    expect output_of("--months 0 --target 100") == """
      On 2027-01-08 the depot can fully supply 100 households.
      Limited by: Beans

      Nothing has to be bought to supply 100 households.

      Households that each kit item could serve, taken alone
        Item   Per kit  Unit  Own stock  With substitutes
        Beans      500  g            20               100

      Substitutes that the count relies on
        Give          Amount  Unit  In place of  Amount  Unit
        Canned beans     100  each  Beans        40,000  g

      Stock (Expiring means expired, or with under 30 days left)
        Item          Unit  Usable  Reserved  Damaged  Expiring
        Beans         g     10,000         0        0         0
        Canned beans  each     100         0        0         0

      """
  })
}

test "a tuna and two pork make up five tuna" with scenarios {
  depot = Rows {
    kit: ["Tuna,5,each"],
    stock: ["A,Tuna,100,each,2029-01-31,,", "B,Pork,200,each,2029-01-31,,"],
    substitutes: ["Tuna,2,each,Pork,1,each"],
  }

  depot.install(() => {
    expect output_of("--months 0 --target 110") == """
      On 2027-01-08 the depot can fully supply 100 households.
      Limited by: Tuna

      Purchases to supply 110 households
        Buy   Amount  Unit
        Tuna      50  each

      Households that each kit item could serve, taken alone
        Item  Per kit  Unit  Own stock  With substitutes
        Tuna        5  each         20               100

      Substitutes that the count relies on
        Give  Amount  Unit  In place of  Amount  Unit
        Pork     200  each  Tuna            400  each

      Stock (Expiring means expired, or with under 30 days left)
        Item  Unit  Usable  Reserved  Damaged  Expiring
        Tuna  each     100         0        0         0
        Pork  each     200         0        0         0

      """
  })
}

test "what a piece gives beyond one household's need helps nobody else" with scenarios {
  depot = Rows {
    kit: ["Tuna,5,each", "Soap,1,each"],
    stock: [
      "A,Tuna,10,each,2029-01-31,,",
      "B,Pork,230,each,2029-01-31,20,10",
      "C,Soap,90,each,never,,",
      "D,Winter coats,12,box,,,",
    ],
    substitutes: ["Tuna,2,each,Pork,1,each"],
  }

  depot.install(() => {
    expect output_of("--months 0") == """
      On 2027-01-08 the depot can fully supply 70 households.
      Limited by: Tuna

      Purchases that raise the count most (pick one list; each goes until the next item runs out)
        Households  Gain  Buy   Amount  Unit
                90   +20  Tuna      60  each
      For any other number of households, use --target.

      Households that each kit item could serve, taken alone
        Item  Per kit  Unit  Own stock  With substitutes
        Tuna        5  each          2                70
        Soap        1  each         90                90

      Substitutes that the count relies on
        Give  Amount  Unit  In place of  Amount  Unit
        Pork     200  each  Tuna            340  each

      Stock (Expiring means expired, or with under 30 days left)
        Item  Unit  Usable  Reserved  Damaged  Expiring
        Tuna  each      10         0        0         0
        Soap  each      90         0        0         0
        Pork  each     200        20       10         0

      In stock, but neither in the kit nor a substitute: Winter coats

      """
  })
}

test "two substitutes make up a line between them" with scenarios {
  depot = Rows {
    kit: ["Tuna,5,each"],
    stock: ["A,Pork,20,each,2029-01-31,,", "B,Sardines,20,each,2029-01-31,,"],
    substitutes: ["Tuna,2,each,Pork,1,each", "Tuna,1,each,Sardines,2,each"],
  }

  depot.install(() => {
    expect output_of("--months 0 --target 10") == """
      On 2027-01-08 the depot can fully supply 10 households.
      Limited by: Tuna

      Nothing has to be bought to supply 10 households.

      Households that each kit item could serve, taken alone
        Item  Per kit  Unit  Own stock  With substitutes
        Tuna        5  each          0                10

      Substitutes that the count relies on
        Give      Amount  Unit  In place of  Amount  Unit
        Pork          20  each  Tuna             40  each
        Sardines      20  each  Tuna             10  each

      Stock (Expiring means expired, or with under 30 days left)
        Item      Unit  Usable  Reserved  Damaged  Expiring
        Tuna      each       0         0        0         0
        Pork      each      20         0        0         0
        Sardines  each      20         0        0         0

      """
  })
}

test "lines that share a substitute are both mixed, month by month" with scenarios {
  depot = Rows {
    kit: ["Tuna,5,each", "Beans,500,g"],
    stock: [
      "A,Tuna,10,each,2029-01-31,,", "B,Beans,1,kg,2027-02-28,,", "C,Pork,30,each,2029-01-31,,",
    ],
    substitutes: ["Tuna,2,each,Pork,1,each", "Beans,400,g,Pork,1,each"],
  }

  depot.install(() => {
    expect output_of("--months 1 --target 10") == """
      On 2027-01-08 the depot can fully supply 10 households.
      Limited by: Tuna, Beans

      Month by month, if no stock arrives or leaves
        Date        Households  Limited by   Lots newly too near expiry
        2027-01-08          10  Tuna, Beans
        2027-02-08           7  Tuna, Beans  Beans

      Nothing has to be bought to supply 10 households.

      Households that each kit item could serve, taken alone
        Item   Per kit  Unit  Own stock  With substitutes
        Tuna         5  each          2                13
        Beans      500  g             2                20

      Substitutes that the count relies on
        Give  Amount  Unit  In place of  Amount  Unit
        Pork      20  each  Tuna             40  each
        Pork      10  each  Beans         4,000  g

      Stock (Expiring means expired, or with under 30 days left)
        Item   Unit  Usable  Reserved  Damaged  Expiring
        Tuna   each      10         0        0         0
        Beans  g      1,000         0        0         0
        Pork   each      30         0        0         0

      """
  })
}

test "small pieces and a liquid make up one piece" with scenarios {
  depot = Rows {
    kit: ["Soap,1,each"],
    stock: ["A,Hotel soap,7,each,never,,", "B,Liquid soap,50,ml,never,,"],
    substitutes: ["Soap,1,each,Hotel soap,4,each", "Soap,1,each,Liquid soap,200,ml"],
  }

  depot.install(() => {
    expect output_of("--months 0 --target 2") == """
      On 2027-01-08 the depot can fully supply 2 households.
      Limited by: Soap

      Nothing has to be bought to supply 2 households.

      Households that each kit item could serve, taken alone
        Item  Per kit  Unit  Own stock  With substitutes
        Soap        1  each          0                 2

      Substitutes that the count relies on
        Give         Amount  Unit  In place of  Amount  Unit
        Hotel soap        7  each  Soap           1.75  each
        Liquid soap      50  ml    Soap           0.25  each

      Stock (Expiring means expired, or with under 30 days left)
        Item         Unit  Usable  Reserved  Damaged  Expiring
        Soap         each       0         0        0         0
        Hotel soap   each       7         0        0         0
        Liquid soap  ml        50         0        0         0

      """
  })
}
