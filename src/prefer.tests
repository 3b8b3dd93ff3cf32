// Orders with --prefer, run on a simulated machine. split.tests checks it against the model.
import server/scenarios { CommandResult, read_file, run_command }
import ./rows { Rows, output_of }

test "a preferred substitute goes out before the kit's own item" with scenarios {
  depot = Rows {
    kit: ["Lentils,4,lb"],
    stock: ["L1,Lentils,400,lb,2028-06-30,,", "B1,Beans,400,lb,2027-05-31,,"],
    substitutes: ["Lentils,1,lb,Beans,1,lb"],
  }

  depot.install(() => {
    expect output_of("--pack 100 --prefer Beans") == """
      Packing order for 100 households on 2027-01-08

      Pull from stock
        Item   Lot  Expires     Take
        Beans  B1   2027-05-31  400 lb

      Put in each kit
        For      Kits   Give
        Lentils  1-100  Beans 4 lb

      Afterwards the depot can fully supply 100 households.

      """
  })
}

test "a preferred substitute fills whole lines, from its soonest lots, whatever its case"
    with scenarios {
  depot = Rows {
    kit: ["Rice,10,lb", "Lentils,4,lb"],
    stock: [
      "R1,Rice,20,quintal,2027-11-30,,", "L1,Lentils,400,lb,2028-06-30,,",
      "B1,Beans,2,sack,2027-08-20,,", "B2,Beans,14,lb,2027-05,,",
    ],
    packs: ["Rice,quintal,100,lb", "Beans,sack,20,lb"],
    substitutes: ["Lentils,1,lb,Beans,1,lb"],
  }

  depot.install(() => {
    expect output_of("--pack 20 --prefer beans") == """
      Packing order for 20 households on 2027-01-08

      Pull from stock
        Item     Lot  Expires     Take
        Rice     R1   2027-11-30  2 quintal
        Lentils  L1   2028-06-30  28 lb
        Beans    B2   2027-05-01  14 lb
        Beans    B1   2027-08-20  1 sack + 18 lb

      Put in each kit
        For      Kits  Give
        Rice     1-20  Rice 10 lb
        Lentils  1-7   Lentils 4 lb
        Lentils  8-20  Beans 4 lb

      Afterwards the depot can fully supply 93 households.

      """
  })
}

test "a preferred substitute that's counted is rounded up for each kit" with scenarios {
  depot = Rows {
    kit: ["Rice,10,lb", "Tuna,5,each"],
    stock: [
      "R1,Rice,400,lb,2027-11-30,,", "T1,Tuna,300,each,2029-03-31,,",
      "S1,Sardines,100,each,2027-04-30,,",
    ],
    substitutes: ["Tuna,2,each,Sardines,3,each"],
  }

  depot.install(() => {
    expect output_of("--pack 15 --prefer Sardines") == """
      Packing order for 15 households on 2027-01-08

      Pull from stock
        Item      Lot  Expires     Take
        Rice      R1   2027-11-30  150 lb
        Tuna      T1   2029-03-31  15 each
        Sardines  S1   2027-04-30  96 each

      Put in each kit
        For   Kits  Give
        Rice  1-15  Rice 10 lb
        Tuna  1-3   Tuna 5 each
        Tuna  4-15  Sardines 8 each

      Afterwards the depot can fully supply 25 households.

      """
  })
}

test "lines take a preferred substitute in the kit's order" with scenarios {
  depot = Rows {
    kit: ["Tuna,4,each", "Sardines,3,each", "Rice,10,lb"],
    stock: [
      "R1,Rice,120,lb,2027-11-30,,",
      "T1,Tuna,96,each,2029-03-31,,",
      "S1,Sardines,60,each,2028-09-30,,",
      "P1,Canned pork,13,each,2027-04-30,,",
    ],
    substitutes: ["Sardines,3,each,Canned pork,1,each", "Tuna,2,each,Canned pork,1,each"],
  }

  depot.install(() => {
    expect output_of("--pack 5 --prefer 'Canned pork'") == """
      Packing order for 5 households on 2027-01-08

      Pull from stock
        Item         Lot  Expires     Take
        Sardines     S1   2028-09-30  6 each
        Rice         R1   2027-11-30  50 lb
        Canned pork  P1   2027-04-30  13 each

      Put in each kit
        For       Kits  Give
        Tuna      1-5   Canned pork 2 each
        Sardines  1-2   Sardines 3 each
        Sardines  3-5   Canned pork 1 each
        Rice      1-5   Rice 10 lb

      Afterwards the depot can fully supply 7 households.

      """
  })
}

test "a kit item can be preferred for another line, and still fills its own" with scenarios {
  depot = Rows {
    kit: ["Rice,10,lb", "Pasta,2,lb", "Soap,4,each"],
    stock: [
      "R1,Rice,500,lb,2028-11-30,,",
      "P1,Pasta,600,lb,2027-06-30,,",
      "C1,Corn meal,90,lb,2027-05-31,,",
      "D1,Soap,100,each,never,,",
    ],
    substitutes: ["Rice,1,lb,Corn meal,1.2,lb", "Rice,1,lb,Pasta,1.25,lb"],
  }

  depot.install(() => {
    expect output_of("--pack 10 --prefer Pasta") == """
      Packing order for 10 households on 2027-01-08

      Pull from stock
        Item   Lot  Expires     Take
        Pasta  P1   2027-06-30  145 lb
        Soap   D1   never       40 each

      Put in each kit
        For    Kits  Give
        Rice   1-10  Pasta 12.5 lb
        Pasta  1-10  Pasta 2 lb
        Soap   1-10  Soap 4 each

      Afterwards the depot can fully supply 15 households.

      """
  })
}

test "a preferred kit item is held back where its own line needs it" with scenarios {
  depot = Rows {
    kit: ["Blanket,1,each", "Sheet,1,each", "Pot,1,each"],
    stock: ["B1,Blanket,10,each,never,,", "S1,Sheet,17,each,never,,", "P1,Pot,10,each,never,,"],
    substitutes: ["Blanket,1,each,Sheet,3,each"],
  }

  depot.install(() => {
    expect output_of("--pack 5 --prefer Sheet") == """
      Packing order for 5 households on 2027-01-08

      Pull from stock
        Item     Lot  Expires  Take
        Blanket  B1   never    3 each
        Sheet    S1   never    11 each
        Pot      P1   never    5 each

      Put in each kit
        For      Kits  Give
        Blanket  1-3   Blanket 1 each
        Blanket  4-5   Sheet 3 each
        Sheet    1-5   Sheet 1 each
        Pot      1-5   Pot 1 each

      Afterwards the depot can fully supply 5 households.

      """
  })
}

test "too little of a preferred substitute for one kit changes nothing" with scenarios {
  depot = Rows {
    kit: ["Lentils,4,lb"],
    stock: ["L1,Lentils,400,lb,2028-06-30,,", "B1,Beans,3,lb,2027-05-31,,"],
    substitutes: ["Lentils,1,lb,Beans,1,lb"],
  }

  depot.install(() => {
    expect output_of("--pack 10 --prefer Beans") == """
      Packing order for 10 households on 2027-01-08

      Pull from stock
        Item     Lot  Expires     Take
        Lentils  L1   2028-06-30  40 lb

      Put in each kit
        For      Kits  Give
        Lentils  1-10  Lentils 4 lb

      Afterwards the depot can fully supply 90 households.

      """
  })
}

test "only a substitute can be preferred, and only for an order" with scenarios {
  depot = Rows {
    kit: ["Lentils,4,lb"],
    stock: ["L1,Lentils,400,lb,2028-06-30,,", "B1,Beans,400,lb,2027-05-31,,", "T1,Toys,9,box,,,"],
    substitutes: ["Lentils,1,lb,Beans,1,lb", "Lentils,1,lb,Ñame,1,lb"],
  }

  depot.install(() => {
    dated = "d --date 2027-01-08"
    name = each("Lentils", "Toys", "Bean", "Beans,Ñame", "")
    expect run_command("{dated} --pack 10 --prefer '{name}' --save new.csv") == CommandResult {
      exit_code: 2,
      stderr: "readiness: --prefer names \"{name}\", which isn't a substitute in substitutes.csv\n",
    }

    expect read_file("new.csv") is none

    alone = run_command("{dated} --prefer Beans")
    expect alone.exit_code == 2 and alone.stdout == "" and alone.stderr.contains("needs --pack")

    // A substitute needn't be in stock.
    expect output_of("--pack 10 --prefer ñAME") == output_of("--pack 10")
    expect output_of("--pack 10 --prefer Ñame --prefer Beans")
      == output_of("--pack 10 --prefer Beans")
  })
}
