// What's done where rounding an opened unit would cost a household.
import server/scenarios { read_file, run_command, write_file }
import ./rows { Rows, output_of }

test "an opened unit isn't rounded where that would cost a household" with scenarios {
  rows = Rows { kit: ["Rice,5,oz"], stock: ["R,Rice,5,case,never,,"], packs: ["Rice,case,48,oz"] }
  rows.install(() => {
    expect output_of("--pack 1 --save tight.csv").ends_with("supply 47 households.\n")
    expect read_file("tight.csv")?.contains("R open,Rice,43,oz,") == true

    write_file("d/stock.csv", rows.files().stock.replace(",5,", ",6,"))
    expect output_of("--pack 1 --save roomy.csv").ends_with("supply 56 households.\n")
    expect read_file("roomy.csv")?.contains("R open,Rice,1219.029494,g,") == true
  })
}

test "an opened unit that's saved in ounces is the first to go in the next order" with scenarios {
  rows = Rows {
    kit: ["Oats,5,oz"],
    stock: ["O1,Oats,5,case,2028-01-31,,"],
    packs: ["Oats,case,48,oz"],
  }

  rows.install(() => {
    expect output_of("--pack 1 --save new.csv") == """
      Packing order for 1 household on 2027-01-08

      Pull from stock
        Item  Lot  Expires     Take
        Oats  O1   2028-01-31  5 oz

      Put in each kit
        For   Kits  Give
        Oats  1     Oats 5 oz

      Afterwards the depot can fully supply 47 households.

      """
    saved = read_file("new.csv") else panic("it was saved")
    expect saved.lines()[1..] == ["O1 open,Oats,43,oz,2028-01-31,,", "O1,Oats,4,case,2028-01-31,,"]

    write_file("d/stock.csv", saved)
    expect output_of("--pack 47") == """
      Packing order for 47 households on 2027-01-08

      Pull from stock
        Item  Lot      Expires     Take
        Oats  O1 open  2028-01-31  43 oz
        Oats  O1       2028-01-31  4 case

      Put in each kit
        For   Kits  Give
        Oats  1-47  Oats 5 oz

      Afterwards the depot can fully supply 0 households.

      """
  })
}

test "an order leaves a crumb to spare of what the rest needs, if that has to be rounded"
    with scenarios {
  rows = Rows {
    kit: ["Beans,1,kg", "Lentils,1,kg", "Pot,1,each"],
    stock: ["B,Beans,2,kg,never,,", "P,Peas,9,kg,never,,", "P,Pot,2,each,never,,"],
    substitutes: ["Beans,1,kg,Peas,1,kg", "Lentils,3,kg,Beans,2,kg"],
  }

  // Each household's lentils are 666.666… g of beans, and the order takes the other beans.
  rows.install(() => {
    printed = output_of("--pack 1")
    expect printed.contains("Beans 0.666 kg + Peas 333.33 g")
    expect output_of("--pack 1 --save new.csv") == printed
    write_file("d/stock.csv", read_file("new.csv") else panic("it was saved"))
    expect output_of("").starts_with("On 2027-01-08 the depot can fully supply 1 household.")
  })
}

test "an order that's chosen again, to spare a crumb, still has the preferred substitute"
    with scenarios {
  rows = Rows {
    kit: ["Beans,1,kg", "Lentils,1,kg", "Pot,1,each", "Soap,1,each"],
    stock: [
      "B,Beans,2,kg,never,,", "P,Peas,9,kg,never,,", "P,Pot,2,each,never,,", "P,Pan,1,each,never,,",
      "S,Soap,2,each,never,,",
    ],
    substitutes: ["Beans,1,kg,Peas,1,kg", "Lentils,3,kg,Beans,2,kg", "Pot,1,each,Pan,1,each"],
  }

  rows.install(() => {
    printed = output_of("--pack 1 --prefer Pan --save new.csv")
    expect printed.contains("Beans 0.666 kg + Peas 333.33 g") and printed.contains("Pan 1 each")
    expect output_of("--pack 1 --prefer Pan") == printed
  })
}

test "there's a warning if a household needs the last third of a gram" with scenarios {
  rows = Rows {
    kit: ["Soap,1,each"],
    stock: ["P1,Powder,1,kg,never,,"],
    substitutes: ["Soap,3,each,Powder,1,kg"],
  }

  rows.install(() => {
    ran = run_command("d --date 2027-01-08 --pack 1 --save new.csv")
    expect ran.exit_code == 0
    expect ran.stdout == """
      Packing order for 1 household on 2027-01-08

      Pull from stock
        Item    Lot  Expires  Take
        Powder  P1   never    333.33 g

      Put in each kit
        For   Kits  Give
        Soap  1     Powder 333.33 g

      Afterwards the depot can fully supply 2 households.

      """
    expect ran.stderr
      == "readiness: an opened unit was rounded down, so the saved stock supplies 1 household\n"
    saved = read_file("new.csv") else panic("it was saved")
    expect saved.cut('\n').1 == "P1 open,Powder,666.666666,g,never,,\n"
  })
}

test "no kit loses the preferred substitute for a crumb, and there's a warning instead"
    with scenarios {
  rows = Rows {
    kit: ["Soap,1,each", "Shampoo,1,each", "Pot,1,each"],
    stock: ["S,Soap,9,each,never,,", "P,Powder,1,kg,never,,", "P,Pot,2,each,never,,"],
    substitutes: ["Soap,3,each,Powder,1,kg", "Shampoo,3,each,Powder,1,kg"],
  }

  // The order takes two thirds of the powder, and the other household needs all of the last.
  rows.install(() => {
    ran = run_command("d --date 2027-01-08 --pack 1 --prefer Powder --save new.csv")
    expect ran.exit_code == 0 and ran.stdout.contains("  Soap     1     Powder 333.33 g\n")
    expect ran.stdout.ends_with("supply 1 household.\n")
    expect ran.stderr
      == "readiness: an opened unit was rounded down, so the saved stock supplies 0 households\n"
    expect output_of("--pack 1 --prefer Powder") == ran.stdout
  })
}
