// The lots that an order says to pull, and the kits that it lists.
import server/scenarios
import ./depots { order_request }
import ./rows { Rows, output_of }

test "lots are emptied soonest first, and taken in whole packs" with scenarios {
  depot = Rows {
    kit: ["Rice,10,lb", "Tuna,5,can"],
    stock: [
      "T1,Tuna,2,case,never,,", "R1,Rice,3,quintal,2027-11-30,1,", "R2,Rice,1,quintal,2027-02-06,,",
      "R3,Rice,30,lb,2027-02-07,,", "R4,Rice,2,quintal,2027-03,,0.5",
      "T2,Tuna,1,case,2028-06-30,,all", "T4,Tuna,20,each,2028-06-30,,",
      "T3,Tuna,1,case,2028-06-30,,",
    ],
    packs: ["Rice,quintal,100,lb", "Tuna,case,48,can", "Tuna,can,1,each"],
  }

  depot.install(() => {
    expect output_of("--pack 30") == """
      Packing order for 30 households on 2027-01-08

      Pull from stock
        Item  Lot  Expires     Take
        Rice  R3   2027-02-07  30 lb
        Rice  R4   2027-03-01  1 quintal + 50 lb
        Rice  R1   2027-11-30  1 quintal + 20 lb
        Tuna  T4   2028-06-30  20 can
        Tuna  T3   2028-06-30  1 case
        Tuna  T1   never       1 case + 34 can

      Put in each kit
        For   Kits  Give
        Rice  1-30  Rice 10 lb
        Tuna  1-30  Tuna 5 can

      Afterwards the depot can fully supply 2 households.

      """
  })
}

test "each mix has its own kits, and an item is pulled once for all its lines" with scenarios {
  depot = Rows {
    kit: ["Blanket,1,each", "Sheet,1,each"],
    stock: ["S1,Sheet,9,each,never,,2", "S2,Sheet,2,bale,never,1,", "B1,Blanket,1,each,never,,"],
    packs: ["Sheet,bale,10,each"],
    substitutes: ["Blanket,1,each,Sheet,3,each"],
  }

  depot.install(() => {
    expect output_of("--pack 5") == """
      Packing order for 5 households on 2027-01-08

      Pull from stock
        Item     Lot  Expires  Take
        Blanket  B1   never    1 each
        Sheet    S1   never    7 each
        Sheet    S2   never    1 bale

      Put in each kit
        For      Kits  Give
        Blanket  1     Blanket 1 each
        Blanket  2-5   Sheet 3 each
        Sheet    1-5   Sheet 1 each

      Afterwards the depot can fully supply 0 households.

      """
  })
}

test "a line's kits are numbered on through all its mixes" {
  rows = Rows {
    kit: ["Rice,2,kg"],
    stock: ["A,Rice,5,kg,never,,", "A,Corn,4,kg,never,,", "A,Pasta,4,kg,never,,"],
    substitutes: ["Rice,1,kg,Pasta,1,kg", "Rice,1,kg,Corn,1,kg"],
  }

  expect rows.printed_order(order_request(6)).contains("""
      For   Kits  Give
      Rice  1-2   Rice 2 kg
      Rice  3     Rice 1 kg + Pasta 1 kg
      Rice  4     Pasta 2 kg
      Rice  5     Pasta 1 kg + Corn 1 kg
      Rice  6     Corn 2 kg

    """)
}

test "an order names the stock that it ignored" with scenarios {
  depot = Rows {
    kit: ["Atún,6,each"],
    stock: ["A,Atun,600,each,2027-04-30,,", "B,Atún,600,each,2029-01-31,,"],
  }

  depot.install(() => {
    expect output_of("--pack 100") == """
      Packing order for 100 households on 2027-01-08

      Pull from stock
        Item  Lot  Expires     Take
        Atún  B    2029-01-31  600 each

      Put in each kit
        For   Kits   Give
        Atún  1-100  Atún 6 each

      Afterwards the depot can fully supply 0 households.

      In stock, but neither in the kit nor a substitute: Atun

      """
  })
}
