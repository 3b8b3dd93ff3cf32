// Most of these tests run the real main on a simulated machine.
import random
import server/scenarios { CommandResult, main_host, read_file, run_command, write_file }
import ./fixtures { usual_day }
import ./order_page
import ./plan { Plan }
import ./printed { amount_in, standard_size, table_rows }
import ./rows { Rows, output_of }
import ./saved_stock

test "lots are emptied soonest first, and taken in whole packs" with scenarios {
  depot = Rows {
    kit: ["Rice,10,lb", "Tuna,5,can"],
    stock: [
      "T1,Tuna,2,case,never,,", "R1,Rice,3,quintal,2027-11-30,1,", "R2,Rice,1,quintal,2027-02-06,,",
      "R3,Rice,30,lb,2027-02-07,,", "R4,Rice,2,quintal,2027-03,,0.5",
      "T2,Tuna,1,case,2028-06-30,,all", "T4,Tuna,20,each,2028-06-30,,",
      "T3,Tuna,1,case,2028-06-30,,",
    ],
    packs: ["Rice,quintal,100,lb", "Tuna,case,48,can", "Tuna,can,1,each"],
  }

  depot.install(() => {
    expect output_of("--pack 30") == """
      Packing order for 30 households on 2027-01-08

      Pull from stock
        Item  Lot  Expires     Take
        Rice  R3   2027-02-07  30 lb
        Rice  R4   2027-03-01  1 quintal + 50 lb
        Rice  R1   2027-11-30  1 quintal + 20 lb
        Tuna  T4   2028-06-30  20 can
        Tuna  T3   2028-06-30  1 case
        Tuna  T1   never       1 case + 34 can

      Put in each kit
        For   Kits  Give
        Rice  1-30  Rice 10 lb
        Tuna  1-30  Tuna 5 can

      Afterwards the depot can fully supply 2 households.

      """
  })
}

test "an order leaves the loose beans that the other cans need" with scenarios {
  depot = Rows {
    kit: ["Beans,500,g"],
    stock: ["B1,Beans,10,kg,2028-01-31,,", "C1,Canned beans,100,each,2029-01-31,,"],
    substitutes: ["Beans,400,g,Canned beans,1,each"],
  }

  depot.install(() => {
    expect output_of("--pack 10") == """
      Packing order for 10 households on 2027-01-08

      Pull from stock
        Item          Lot  Expires     Take
        Beans         B1   2028-01-31  1,000 g
        Canned beans  C1   2029-01-31  10 each

      Put in each kit
        For    Kits  Give
        Beans  1-10  Beans 100 g + Canned beans 1 each

      Afterwards the depot can fully supply 90 households.

      """
  })
}

test "each mix has its own kits, and an item is pulled once for all its lines" with scenarios {
  depot = Rows {
    kit: ["Blanket,1,each", "Sheet,1,each"],
    stock: ["S1,Sheet,9,each,never,,2", "S2,Sheet,2,bale,never,1,", "B1,Blanket,1,each,never,,"],
    packs: ["Sheet,bale,10,each"],
    substitutes: ["Blanket,1,each,Sheet,3,each"],
  }

  depot.install(() => {
    expect output_of("--pack 5") == """
      Packing order for 5 households on 2027-01-08

      Pull from stock
        Item     Lot  Expires  Take
        Blanket  B1   never    1 each
        Sheet    S1   never    7 each
        Sheet    S2   never    1 bale

      Put in each kit
        For      Kits  Give
        Blanket  1     Blanket 1 each
        Blanket  2-5   Sheet 3 each
        Sheet    1-5   Sheet 1 each

      Afterwards the depot can fully supply 0 households.

      """
  })
}

test "the margin applies to an order, and the months don't" with scenarios {
  depot = Rows {
    kit: ["Lentils,4,lb"],
    stock: [
      "L1,Lentils,20,lb,2027-03-01,,", "L2,Lentils,3,kg,2028-06-30,,",
      "B1,Beans,40,lb,2028-08-20,,",
    ],
    substitutes: ["Lentils,1,lb,Beans,1,lb"],
  }

  depot.install(() => {
    expect output_of("--min-days 60 --months 3 --pack 1") == """
      Packing order for 1 household on 2027-01-08

      Pull from stock
        Item     Lot  Expires     Take
        Lentils  L2   2028-06-30  4 lb

      Put in each kit
        For      Kits  Give
        Lentils  1     Lentils 4 lb

      Afterwards the depot can fully supply 10 households.

      """
  })
}

test "an order names the stock that it ignored" with scenarios {
  depot = Rows {
    kit: ["Atún,6,each"],
    stock: ["A,Atun,600,each,2027-04-30,,", "B,Atún,600,each,2029-01-31,,"],
  }

  depot.install(() => {
    expect output_of("--pack 100") == """
      Packing order for 100 households on 2027-01-08

      Pull from stock
        Item  Lot  Expires     Take
        Atún  B    2029-01-31  600 each

      Put in each kit
        For   Kits   Give
        Atún  1-100  Atún 6 each

      Afterwards the depot can fully supply 0 households.

      In stock, but neither in the kit nor a substitute: Atun

      """
  })
}

fn beans() -> Rows {
  Rows {
    kit: ["Beans,500,g"],
    stock: ["B1,Beans,10,kg,2028-01-31,,", "C1,Canned beans,100,each,2029-01-31,,"],
    substitutes: ["Beans,400,g,Canned beans,1,each"],
  }
}

test "an order for nobody, beside a target or above the count is refused" with scenarios {
  beans().install(() => {
    expect run_command("d --date 2027-01-08 --pack 101") == CommandResult {
      exit_code: 2,
      stderr: "readiness: --pack is above the count, which is 100 households\n",
    }

    refused =
      run_command("d --date 2027-01-08 {each("--pack 0", "--pack -1", "--pack 1 --target 5")}")
    expect refused.exit_code == 2 and refused.stdout == "" and refused.stderr.contains("--pack")
    expect output_of("--pack 99 --months 99999").ends_with("can fully supply 1 household.\n")
  })
}

fn request(households: Households) -> Request {
  Request { day: usual_day(), min_days: 30, households }
}

fn Rows.printed(self, asked: Request) -> Text {
  stocked = @depot()
  order_page.write(prepare(stocked, asked), stocked, asked.day)
}

test "an amount isn't rounded away in a large pack, and a dozen isn't a pack" {
  rows = Rows {
    kit: ["Water,0.004,pallet", "Soap,13,each", "Rice,10,lb"],
    packs: ["Water,pallet,1000,l", "Rice,sack,4.535923,kg"],
    stock: ["W,Water,9,pallet,never,,", "S,Soap,2000,dozen,never,,", "R,Rice,2000,sack,never,,"],
  }

  // The rice comes to a shade over 1,001 sacks.
  expect rows.printed(request(1001)) == """
    Packing order for 1,001 households on 2027-01-08

    Pull from stock
      Item   Lot  Expires  Take
      Water  W    never    4 pallet + 4 l
      Soap   S    never    13,013 each
      Rice   R    never    1,001 sack

    Put in each kit
      For    Kits     Give
      Water  1-1,001  Water 4 l
      Soap   1-1,001  Soap 13 each
      Rice   1-1,001  Rice 10 lb

    Afterwards the depot can fully supply 845 households.

    """
}

test "an item that's pulled for two lines is shown finely enough for the smaller share" {
  rows = Rows {
    kit: ["Flour,10,kg", "Starch,5,g"],
    stock: ["F,Flour,11,kg,never,,"],
    substitutes: ["Starch,1,g,Flour,1,g"],
  }

  expect rows.printed(request(1)).contains("  Flour  F    never    10,005 g\n")
}

test "a line's kits are numbered on through all its mixes" {
  rows = Rows {
    kit: ["Rice,2,kg"],
    stock: ["A,Rice,5,kg,never,,", "A,Corn,4,kg,never,,", "A,Pasta,4,kg,never,,"],
    substitutes: ["Rice,1,kg,Pasta,1,kg", "Rice,1,kg,Corn,1,kg"],
  }

  expect rows.printed(request(6)).contains("""
      For   Kits  Give
      Rice  1-2   Rice 2 kg
      Rice  3     Rice 1 kg + Pasta 1 kg
      Rice  4     Pasta 2 kg
      Rice  5     Pasta 1 kg + Corn 1 kg
      Rice  6     Corn 2 kg

    """)
}

test "after a count that isn't certain, what's left is counted afresh" {
  rows = Rows {
    kit: ["Cup,19,each"],
    stock: ["A,Cup,7,each,never,,", "A,Jug,6,each,never,,", "A,Bowl,3,each,never,,"],
    substitutes: ["Cup,15,each,Jug,1,each", "Cup,7,each,Bowl,1,each"],
  }

  // The stock supplies 5, but a hasty search finds at least 4.
  expect rows.printed(Request { ..request(5), effort: Effort.brief(0) }) fails TooFew {
    count: Count { is_most: false, .. },
  }

  expect rows.printed(Request { ..request(1), effort: Effort.brief(0) })
    .ends_with("supply 3 households.\n")
}

test "the last line says so if what's left is still too tangled" {
  rows = Rows {
    kit: ["Blanket,2,each", "Mat,2,each"],
    stock: ["A,Sheet,1,each,never,,", "A,Tarp,20,each,never,,"],
    substitutes: [
      "Blanket,1,each,Sheet,1,each",
      "Blanket,2,each,Tarp,1,each",
      "Mat,1,each,Sheet,1,each",
      "Mat,2,each,Tarp,1,each",
    ],
  }

  // The stock supplies 10, but a hasty search finds at least 8.
  expect rows.printed(Request { ..request(9), effort: Effort.brief(0) }) fails TooFew {
    count: Count { plan: Plan { households: 8, .. }, is_most: false },
  }

  expect rows.printed(Request { ..request(1), effort: Effort.brief(0) })
    .ends_with("supply at least 7 households.\n")
  expect rows.printed(request(1)).ends_with("supply 9 households.\n")
}

test "the saved stock supplies the rest, starting with the opened case" with scenarios {
  depot = Rows {
    kit: ["Rice,10,lb", "Tuna,5,can"],
    stock: [],
    packs: ["Rice,quintal,100,lb", "Tuna,case,48,can", "Tuna,can,1,each"],
  }

  depot.install(() => {
    before = """
      lot,item,quantity,unit,expires,reserved,damaged,bay
      R0,Rice,15,lb,2027-06-30,,,1
      R1,Rice,2,quintal,2027-11-30,,,1
      T1,Tuna,3,case,2028-06-30,1,,2
      W1,Winter coats,12,box,,,,3

      """
    write_file("d/stock.csv", before)
    write_file("after/kit.csv", depot.files().kit)
    write_file("after/packs.csv", depot.files().packs)
    expect output_of("--pack 4 --save after/stock.csv") == """
      Packing order for 4 households on 2027-01-08

      Pull from stock
        Item  Lot  Expires     Take
        Rice  R0   2027-06-30  15 lb
        Rice  R1   2027-11-30  25 lb
        Tuna  T1   2028-06-30  20 can

      Put in each kit
        For   Kits  Give
        Rice  1-4   Rice 10 lb
        Tuna  1-4   Tuna 5 can

      Afterwards the depot can fully supply 15 households.

      In stock, but neither in the kit nor a substitute: Winter coats

      """
    expect read_file("d/stock.csv") == before
    expect read_file("after/stock.csv") == """
      lot,item,quantity,unit,expires,reserved,damaged,bay
      R1,Rice,1.75,quintal,2027-11-30,,,1
      T1 open,Tuna,28,each,2028-06-30,,,2
      T1,Tuna,2,case,2028-06-30,1,,2
      W1,Winter coats,12,box,,,,3

      """
    expect run_command("after --date 2027-01-08 --pack 15").stdout == """
      Packing order for 15 households on 2027-01-08

      Pull from stock
        Item  Lot      Expires     Take
        Rice  R1       2027-11-30  1 quintal + 50 lb
        Tuna  T1 open  2028-06-30  28 can
        Tuna  T1       2028-06-30  47 can

      Put in each kit
        For   Kits  Give
        Rice  1-15  Rice 10 lb
        Tuna  1-15  Tuna 5 can

      Afterwards the depot can fully supply 0 households.

      In stock, but neither in the kit nor a substitute: Winter coats

      """
  })
}

test "a file is never replaced" with scenarios {
  beans().install(() => {
    file = each("d/stock.csv", "d")
    refused = run_command("d --date 2027-01-08 --pack 10 --save {file}")
    expect refused.exit_code == 2 and refused.stdout == "" and refused.stderr.contains(file)
    expect read_file("d/stock.csv") == beans().files().stock
  })
}

test "nor is one removed, though it's just what a run on a failing disk would save" with scenarios {
  beans().install(() => {
    _ = output_of("--pack 10 --save new.csv")
    first = read_file("new.csv")
    main_host().edit_disk(disk => { disk.free_bytes = 0 })
    expect run_command("d --date 2027-01-08 --pack 10 --save new.csv").exit_code == 2
    expect first is not none and read_file("new.csv") == first
  })
}

test "a run that's refused saves nothing" with scenarios {
  beans().install(() => {
    options = each("", "--target 5", "--pack 0", "--pack 101", "--pack 1 --target 5")
    refused = run_command("d --date 2027-01-08 --save new.csv {options}")
    expect refused.exit_code == 2 and refused.stdout == "" and read_file("new.csv") is none
  })
}

test "a run that can't save prints no order, and leaves no part of the file" with scenarios {
  beans().install(() => {
    var names = List<Text>()
    fault = each(0..12)
    main_host().edit_disk(disk => {
      names = disk.files.keys().sorted()
      disk.failing_changes = [fault]
    })

    ran = run_command("d --date 2027-01-08 --pack 10 --save new.csv")
    if ran.exit_code == 0 {
      expect fault > 0 and read_file("new.csv")?.contains("B1,Beans,9,kg") == true
      return
    }

    expect ran.exit_code == 3 and ran.stdout == ""
    main_host().edit_disk(disk => { expect disk.files.keys().sorted() == names })
  })
}

test "of two runs that save to one name, one is refused" with scenarios {
  beans().install(() => {
    scenarios.check_concurrent(
      "d --date 2027-01-08 --pack 10 --save new.csv",
      "d --date 2027-01-08 --pack 20 --save new.csv",
    )
  })
}

test "an opened unit isn't rounded where that would cost a household" with scenarios {
  rows = Rows { kit: ["Rice,5,oz"], stock: ["R,Rice,5,case,never,,"], packs: ["Rice,case,48,oz"] }
  rows.install(() => {
    expect output_of("--pack 1 --save tight.csv").ends_with("supply 47 households.\n")
    expect read_file("tight.csv")?.contains("R open,Rice,43,oz,") == true

    write_file("d/stock.csv", rows.files().stock.replace(",5,", ",6,"))
    expect output_of("--pack 1 --save roomy.csv").ends_with("supply 56 households.\n")
    expect read_file("roomy.csv")?.contains("R open,Rice,1219.029494,g,") == true
  })
}

test "an opened unit that's saved in ounces is the first to go in the next order" with scenarios {
  rows = Rows {
    kit: ["Oats,5,oz"],
    stock: ["O1,Oats,5,case,2028-01-31,,"],
    packs: ["Oats,case,48,oz"],
  }

  rows.install(() => {
    expect output_of("--pack 1 --save new.csv") == """
      Packing order for 1 household on 2027-01-08

      Pull from stock
        Item  Lot  Expires     Take
        Oats  O1   2028-01-31  5 oz

      Put in each kit
        For   Kits  Give
        Oats  1     Oats 5 oz

      Afterwards the depot can fully supply 47 households.

      """
    saved = read_file("new.csv") else panic("it was saved")
    expect saved.lines()[1..] == ["O1 open,Oats,43,oz,2028-01-31,,", "O1,Oats,4,case,2028-01-31,,"]

    write_file("d/stock.csv", saved)
    expect output_of("--pack 47") == """
      Packing order for 47 households on 2027-01-08

      Pull from stock
        Item  Lot      Expires     Take
        Oats  O1 open  2028-01-31  43 oz
        Oats  O1       2028-01-31  4 case

      Put in each kit
        For   Kits  Give
        Oats  1-47  Oats 5 oz

      Afterwards the depot can fully supply 0 households.

      """
  })
}

test "there's a warning if a household needs the last third of a gram" with scenarios {
  rows = Rows {
    kit: ["Soap,1,each"],
    stock: ["P1,Powder,1,kg,never,,"],
    substitutes: ["Soap,3,each,Powder,1,kg"],
  }

  rows.install(() => {
    ran = run_command("d --date 2027-01-08 --pack 1 --save new.csv")
    expect ran.exit_code == 0
    expect ran.stdout == """
      Packing order for 1 household on 2027-01-08

      Pull from stock
        Item    Lot  Expires  Take
        Powder  P1   never    333.33 g

      Put in each kit
        For   Kits  Give
        Soap  1     Powder 333.33 g

      Afterwards the depot can fully supply 2 households.

      """
    expect ran.stderr
      == "readiness: an opened unit was rounded down, so the saved stock supplies 1 household\n"
    saved = read_file("new.csv") else panic("it was saved")
    expect saved.cut('\n').1 == "P1 open,Powder,666.666666,g,never,,\n"
  })
}

// One line, which is stocked only in sealed packs. `held` has the number of each size.
fn sealed(item: Str, need: Str, sizes: [Str], held: [Int]) -> Rows {
  names = sizes.map(size => "{item} {size.replace(",", " ")}")
  Rows {
    kit: ["{item},{need}"],
    stock: List.filled_by(sizes.size, at => "A,{names[at]},{held[at]},each,never,,"),
    substitutes: List.filled_by(sizes.size, at => "{item},{sizes[at]},{names[at]},1,each"),
  }
}

fn bagged_rice() -> Rows {
  sealed(
    "Rice",
    "25,kg",
    ["12,oz", "400,g", "500,g", "1,lb", "2,kg", "2.27,kg", "900,g", "1,kg", "5,lb", "2,lb"],
    [6714, 1338, 6530, 7794, 2040, 69, 4066, 2983, 1136, 910],
  )
}

test "an order above a count that isn't certain is refused, and told what's sure" with scenarios {
  set_time_limit(120s)
  rows = sealed(
    "Water",
    "45,l",
    ["2.5,gal", "500,ml", "355,ml", "591,ml", "330,ml"],
    [3010, 44_900, 87_360, 21_430, 112_430],
  )

  rows.install(() => {
    expect run_command("d --date 2027-01-08 --pack 2927") == CommandResult {
      exit_code: 2,
      stderr: "readiness: --pack is above the count, which is at least 2,926 households\n",
    }
  })
}

test "what's left of rice in ten sizes of bag supplies all that the order said" with scenarios {
  set_time_limit(120s)
  bagged_rice().install(() => {
    expect run_command("d --pack 957").stderr.ends_with("which is 956 households\n")
    expect output_of("--pack 500 --save new.csv").ends_with("supply 456 households.\n")
    write_file("d/stock.csv", read_file("new.csv") else panic("it was saved"))
    expect run_command("d --pack 457").stderr.ends_with("which is 456 households\n")
    expect output_of("--pack 456").ends_with("supply 0 households.\n")
  })
}

test "so does what any other order leaves of it" {
  set_time_limit(120s)
  files = bagged_rice().files()
  (stocked, asked) = (Depot(files), request(each(82, 240, 364, 388, 411, 520, 542)))
  expect saved_stock.after(prepare(stocked, asked), stocked, files, asked).lower_count is none
}

test "there's a warning if the saved stock is too tangled to count, and it doesn't blame rounding"
    with scenarios {
  set_time_limit(120s)
  var rows = sealed(
    "Water",
    "45,l",
    ["237,ml", "330,ml", "355,ml", "600,ml", "500,ml", "473,ml"],
    [2521, 92, 4143, 147, 1310, 7121],
  )

  // The salt is rounded, but there's plenty.
  has_salt = each(false, true)
  if has_salt {
    rows.kit.push("Salt,5,oz")
    rows.stock.push("S,Salt,90,case,never,,")
    rows.packs.push("Salt,case,47,oz")
  }

  rows.install(() => {
    ran = run_command("d --pack 68 --save new.csv")
    expect ran.exit_code == 0 and ran.stdout.ends_with("supply 70 households.\n")
    expect ran.stderr
      == "readiness: the substitutes are too tangled to count all that's left, so the saved stock supplies at least 69 households\n"

    saved = read_file("new.csv") else panic("it was saved")
    expect saved.contains("S open,Salt,1020.582832,g,") == has_salt
    write_file("d/stock.csv", saved)
    expect run_command("d --pack 70").stderr.ends_with("which is at least 69 households\n")
  })
}

test "an order leaves a crumb to spare of what the rest needs, if that has to be rounded"
    with scenarios {
  rows = Rows {
    kit: ["Beans,1,kg", "Lentils,1,kg", "Pot,1,each"],
    stock: ["B,Beans,2,kg,never,,", "P,Peas,9,kg,never,,", "P,Pot,2,each,never,,"],
    substitutes: ["Beans,1,kg,Peas,1,kg", "Lentils,3,kg,Beans,2,kg"],
  }

  // Each household's lentils are 666.666… g of beans, and the order takes the other beans.
  rows.install(() => {
    printed = output_of("--pack 1")
    expect printed.contains("Beans 0.666 kg + Peas 333.33 g")
    expect output_of("--pack 1 --save new.csv") == printed
    write_file("d/stock.csv", read_file("new.csv") else panic("it was saved"))
    expect output_of("").starts_with("On 2027-01-08 the depot can fully supply 1 household.")
  })
}

test "a preferred substitute goes out before the kit's own item" with scenarios {
  depot = Rows {
    kit: ["Lentils,4,lb"],
    stock: ["L1,Lentils,400,lb,2028-06-30,,", "B1,Beans,400,lb,2027-05-31,,"],
    substitutes: ["Lentils,1,lb,Beans,1,lb"],
  }

  depot.install(() => {
    expect output_of("--pack 100 --prefer Beans") == """
      Packing order for 100 households on 2027-01-08

      Pull from stock
        Item   Lot  Expires     Take
        Beans  B1   2027-05-31  400 lb

      Put in each kit
        For      Kits   Give
        Lentils  1-100  Beans 4 lb

      Afterwards the depot can fully supply 100 households.

      """
  })
}

test "a preferred substitute fills whole lines, from its soonest lots, whatever its case"
    with scenarios {
  depot = Rows {
    kit: ["Rice,10,lb", "Lentils,4,lb"],
    stock: [
      "R1,Rice,20,quintal,2027-11-30,,", "L1,Lentils,400,lb,2028-06-30,,",
      "B1,Beans,2,sack,2027-08-20,,", "B2,Beans,14,lb,2027-05,,",
    ],
    packs: ["Rice,quintal,100,lb", "Beans,sack,20,lb"],
    substitutes: ["Lentils,1,lb,Beans,1,lb"],
  }

  depot.install(() => {
    expect output_of("--pack 20 --prefer beans") == """
      Packing order for 20 households on 2027-01-08

      Pull from stock
        Item     Lot  Expires     Take
        Rice     R1   2027-11-30  2 quintal
        Lentils  L1   2028-06-30  28 lb
        Beans    B2   2027-05-01  14 lb
        Beans    B1   2027-08-20  1 sack + 18 lb

      Put in each kit
        For      Kits  Give
        Rice     1-20  Rice 10 lb
        Lentils  1-7   Lentils 4 lb
        Lentils  8-20  Beans 4 lb

      Afterwards the depot can fully supply 93 households.

      """
  })
}

test "a preferred substitute that's counted is rounded up for each kit" with scenarios {
  depot = Rows {
    kit: ["Rice,10,lb", "Tuna,5,each"],
    stock: [
      "R1,Rice,400,lb,2027-11-30,,", "T1,Tuna,300,each,2029-03-31,,",
      "S1,Sardines,100,each,2027-04-30,,",
    ],
    substitutes: ["Tuna,2,each,Sardines,3,each"],
  }

  depot.install(() => {
    expect output_of("--pack 15 --prefer Sardines") == """
      Packing order for 15 households on 2027-01-08

      Pull from stock
        Item      Lot  Expires     Take
        Rice      R1   2027-11-30  150 lb
        Tuna      T1   2029-03-31  15 each
        Sardines  S1   2027-04-30  96 each

      Put in each kit
        For   Kits  Give
        Rice  1-15  Rice 10 lb
        Tuna  1-3   Tuna 5 each
        Tuna  4-15  Sardines 8 each

      Afterwards the depot can fully supply 25 households.

      """
  })
}

test "lines take a preferred substitute in the kit's order" with scenarios {
  depot = Rows {
    kit: ["Tuna,4,each", "Sardines,3,each", "Rice,10,lb"],
    stock: [
      "R1,Rice,120,lb,2027-11-30,,",
      "T1,Tuna,96,each,2029-03-31,,",
      "S1,Sardines,60,each,2028-09-30,,",
      "P1,Canned pork,13,each,2027-04-30,,",
    ],
    substitutes: ["Sardines,3,each,Canned pork,1,each", "Tuna,2,each,Canned pork,1,each"],
  }

  depot.install(() => {
    expect output_of("--pack 5 --prefer 'Canned pork'") == """
      Packing order for 5 households on 2027-01-08

      Pull from stock
        Item         Lot  Expires     Take
        Sardines     S1   2028-09-30  6 each
        Rice         R1   2027-11-30  50 lb
        Canned pork  P1   2027-04-30  13 each

      Put in each kit
        For       Kits  Give
        Tuna      1-5   Canned pork 2 each
        Sardines  1-2   Sardines 3 each
        Sardines  3-5   Canned pork 1 each
        Rice      1-5   Rice 10 lb

      Afterwards the depot can fully supply 7 households.

      """
  })
}

test "a kit item can be preferred for another line, and still fills its own" with scenarios {
  depot = Rows {
    kit: ["Rice,10,lb", "Pasta,2,lb", "Soap,4,each"],
    stock: [
      "R1,Rice,500,lb,2028-11-30,,",
      "P1,Pasta,600,lb,2027-06-30,,",
      "C1,Corn meal,90,lb,2027-05-31,,",
      "D1,Soap,100,each,never,,",
    ],
    substitutes: ["Rice,1,lb,Corn meal,1.2,lb", "Rice,1,lb,Pasta,1.25,lb"],
  }

  depot.install(() => {
    expect output_of("--pack 10 --prefer Pasta") == """
      Packing order for 10 households on 2027-01-08

      Pull from stock
        Item   Lot  Expires     Take
        Pasta  P1   2027-06-30  145 lb
        Soap   D1   never       40 each

      Put in each kit
        For    Kits  Give
        Rice   1-10  Pasta 12.5 lb
        Pasta  1-10  Pasta 2 lb
        Soap   1-10  Soap 4 each

      Afterwards the depot can fully supply 15 households.

      """
  })
}

test "a preferred kit item is held back where its own line needs it" with scenarios {
  depot = Rows {
    kit: ["Blanket,1,each", "Sheet,1,each", "Pot,1,each"],
    stock: ["B1,Blanket,10,each,never,,", "S1,Sheet,17,each,never,,", "P1,Pot,10,each,never,,"],
    substitutes: ["Blanket,1,each,Sheet,3,each"],
  }

  depot.install(() => {
    expect output_of("--pack 5 --prefer Sheet") == """
      Packing order for 5 households on 2027-01-08

      Pull from stock
        Item     Lot  Expires  Take
        Blanket  B1   never    3 each
        Sheet    S1   never    11 each
        Pot      P1   never    5 each

      Put in each kit
        For      Kits  Give
        Blanket  1-3   Blanket 1 each
        Blanket  4-5   Sheet 3 each
        Sheet    1-5   Sheet 1 each
        Pot      1-5   Pot 1 each

      Afterwards the depot can fully supply 5 households.

      """
  })
}

test "too little of a preferred substitute for one kit changes nothing" with scenarios {
  depot = Rows {
    kit: ["Lentils,4,lb"],
    stock: ["L1,Lentils,400,lb,2028-06-30,,", "B1,Beans,3,lb,2027-05-31,,"],
    substitutes: ["Lentils,1,lb,Beans,1,lb"],
  }

  depot.install(() => {
    expect output_of("--pack 10 --prefer Beans") == """
      Packing order for 10 households on 2027-01-08

      Pull from stock
        Item     Lot  Expires     Take
        Lentils  L1   2028-06-30  40 lb

      Put in each kit
        For      Kits  Give
        Lentils  1-10  Lentils 4 lb

      Afterwards the depot can fully supply 90 households.

      """
  })
}

test "only a substitute can be preferred, and only for an order" with scenarios {
  depot = Rows {
    kit: ["Lentils,4,lb"],
    stock: ["L1,Lentils,400,lb,2028-06-30,,", "B1,Beans,400,lb,2027-05-31,,", "T1,Toys,9,box,,,"],
    substitutes: ["Lentils,1,lb,Beans,1,lb", "Lentils,1,lb,Ñame,1,lb"],
  }

  depot.install(() => {
    dated = "d --date 2027-01-08"
    name = each("Lentils", "Toys", "Bean", "Beans,Ñame", "")
    expect run_command("{dated} --pack 10 --prefer '{name}' --save new.csv") == CommandResult {
      exit_code: 2,
      stderr: "readiness: --prefer names \"{name}\", which isn't a substitute in substitutes.csv\n",
    }

    expect read_file("new.csv") is none

    alone = run_command("{dated} --prefer Beans")
    expect alone.exit_code == 2 and alone.stdout == "" and alone.stderr.contains("needs --pack")

    // A substitute needn't be in stock.
    expect output_of("--pack 10 --prefer ñAME") == output_of("--pack 10")
    expect output_of("--pack 10 --prefer Ñame --prefer Beans")
      == output_of("--pack 10 --prefer Beans")
  })
}

test "an order that's chosen again, to spare a crumb, still has the preferred substitute"
    with scenarios {
  rows = Rows {
    kit: ["Beans,1,kg", "Lentils,1,kg", "Pot,1,each", "Soap,1,each"],
    stock: [
      "B,Beans,2,kg,never,,", "P,Peas,9,kg,never,,", "P,Pot,2,each,never,,", "P,Pan,1,each,never,,",
      "S,Soap,2,each,never,,",
    ],
    substitutes: ["Beans,1,kg,Peas,1,kg", "Lentils,3,kg,Beans,2,kg", "Pot,1,each,Pan,1,each"],
  }

  rows.install(() => {
    printed = output_of("--pack 1 --prefer Pan --save new.csv")
    expect printed.contains("Beans 0.666 kg + Peas 333.33 g") and printed.contains("Pan 1 each")
    expect output_of("--pack 1 --prefer Pan") == printed
  })
}

test "no kit loses the preferred substitute for a crumb, and there's a warning instead"
    with scenarios {
  rows = Rows {
    kit: ["Soap,1,each", "Shampoo,1,each", "Pot,1,each"],
    stock: ["S,Soap,9,each,never,,", "P,Powder,1,kg,never,,", "P,Pot,2,each,never,,"],
    substitutes: ["Soap,3,each,Powder,1,kg", "Shampoo,3,each,Powder,1,kg"],
  }

  // The order takes two thirds of the powder, and the other household needs all of the last.
  rows.install(() => {
    ran = run_command("d --date 2027-01-08 --pack 1 --prefer Powder --save new.csv")
    expect ran.exit_code == 0 and ran.stdout.contains("  Soap     1     Powder 333.33 g\n")
    expect ran.stdout.ends_with("supply 1 household.\n")
    expect ran.stderr
      == "readiness: an opened unit was rounded down, so the saved stock supplies 0 households\n"
    expect output_of("--pack 1 --prefer Powder") == ran.stdout
  })
}

test "a small part of a kit isn't shown as nothing" with scenarios {
  depot = Rows {
    kit: ["Beans,1,lb"],
    stock: ["B1,Beans,8,lb,never,,", "C1,Canned beans,1000,each,never,,"],
    substitutes: ["Beans,450,g,Canned beans,1,each"],
  }

  depot.install(() => {
    expect output_of("--pack 1000") == """
      Packing order for 1,000 households on 2027-01-08

      Pull from stock
        Item          Lot  Expires  Take
        Beans         B1   never    7.919 lb
        Canned beans  C1   never    1,000 each

      Put in each kit
        For    Kits     Give
        Beans  1-1,000  Beans 3.59 g + Canned beans 1 each

      Afterwards the depot can fully supply 0 households.

      """
    expect output_of("--pack 1").contains("  Beans         B1   never    3.59 g\n")
  })
}

test "an amount gets a third place, or is in g or ml, only if it needs that" with scenarios {
  depot = Rows {
    kit: ["Rice,1.5,lb", "Beans,1,lb", "Oil,0.5,l", "Flour,2,kg"],
    stock: [
      "R1,Rice,1500,lb,never,,",
      "P1,Pasta,2000,lb,never,,",
      "B1,Beans,8,lb,never,,",
      "C1,Canned beans,1000,each,never,,",
      "O1,Oil,27,l,never,,",
      "O2,Bottled oil,1000,each,never,,",
      "F1,Flour,400,sack,never,,",
    ],
    packs: ["Flour,sack,13,lb"],
    substitutes: [
      "Rice,1,lb,Pasta,1.25,lb",
      "Beans,450,g,Canned beans,1,each",
      "Oil,473,ml,Bottled oil,1,each",
    ],
  }

  depot.install(() => {
    expect output_of("--pack 3 --prefer pasta") == """
      Packing order for 3 households on 2027-01-08

      Pull from stock
        Item          Lot  Expires  Take
        Beans         B1   never    10.77 g
        Oil           O1   never    0.081 l
        Flour         F1   never    1 sack + 0.1 kg
        Pasta         P1   never    5.62 lb
        Canned beans  C1   never    3 each
        Bottled oil   O2   never    3 each

      Put in each kit
        For    Kits  Give
        Rice   1-3   Pasta 1.875 lb
        Beans  1-3   Beans 3.59 g + Canned beans 1 each
        Oil    1-3   Oil 27 ml + Bottled oil 1 each
        Flour  1-3   Flour 2 kg

      Afterwards the depot can fully supply 997 households.

      """
  })
}

// Reads an amount such as "1,250.5 lb" back, in grams, milliliters or pieces.
fn Depot.read_back(self, printed: Str, item: ItemId) -> Fraction {
  [number, unit] = printed.words().list() else panic("{printed} has two words")
  size = standard_size(unit)
    else @holdings.first_where(lot => lot.item == item and lot.unit.name == unit)?.unit.size
    else panic("{unit} is a pack")
  amount = amount_in(number).times(size)
  expect amount.is_positive()
  amount
}

fn expect_within_a_thousandth(printed: Fraction, exact: Fraction) {
  expect not exact.is_below(printed) and not printed.is_below(exact.times(Fraction(999, 1000)))
}

// From a millionth to a thousand, with few digits or many.
fn drawn_number(edit rng: random.Rng) -> Text {
  Fraction(1 + rng.below(999), 10.pow(rng.below(7))).rounded_down(6)
}

// One line, which a can nearly fills, and a loose substitute. Each lot is in a pack of its own.
fn drawn_rows(edit rng: random.Rng) -> Rows {
  standard: List<Text> = if rng.below(2) == 0 {
    ["mg", "g", "kg", "oz", "lb"]
  } else {
    ["ml", "l", "gal"]
  }

  [unit, other, base] =
    List.filled_by(3, _ => standard[rng.below(standard.size)]) else panic("there are three")
  need = 1 + rng.below(999)
  kit_unit = if rng.below(4) == 0 { "sack" } else { unit[..] }
  Rows {
    kit: ["Own,{Fraction(need, 100).rounded_down(2)},{kit_unit}"],
    packs: [
      "Own,sack,{drawn_number(edit rng)},{base}",
      "Loose,tub,{drawn_number(edit rng)},{base}",
    ],
    substitutes: [
      "Own,{Fraction(need * 100 - rng.below(100), 10_000).rounded_down(4)},{kit_unit},Can,1,each",
      "Own,{drawn_number(edit rng)},{unit},Loose,{drawn_number(edit rng)},{other}",
    ],
    stock: [
      "A,Own,{drawn_number(edit rng)},sack,2028-01,,",
      "B,Own,{rng.below(50)},{unit},never,,",
      "A,Loose,{rng.below(5000)},tub,never,,",
      "A,Can,{2 + rng.below(200)},each,never,,",
    ],
  }
}

test "as printed, no kit or pull is short by over a thousandth, and nothing shows as 0" (
  seed: u64,
) {
  set_time_limit(120s)
  var rng = random.new(seed)
  stocked = drawn_rows(edit rng).depot()
  (line, day) = (stocked.lines[0], request(1).day)
  most = allocation.count(stocked.lines, stocked.usable(day, 30)).plan.households
  packed = prepare(stocked, request(each(1, 1 + rng.below(most), most)))
  page = order_page.write(packed, stocked, day)
  pull_rows = table_rows(page, "Pull from stock").map(row => row[3])
  kit_rows = table_rows(page, "Put in each kit").map(row => row[2])

  pulled = packed.pulls.flat_map(item_pulls => item_pulls)
  expect pull_rows.size == pulled.size and kit_rows.size == packed.split.packed.batches.size
  for at, pull in pulled {
    item = stocked.holdings[pull.at].item
    parts = pull_rows[at].split_text(" + ").map(part => stocked.read_back(part, item))
    expect_within_a_thousandth(fraction.total(parts), pull.amount)
  }

  for at, batch in packed.split.packed.batches {
    var filled = Fraction(0)
    for index, part in kit_rows[at].split_text(" + ").list() {
      portion = batch.portions[index]
      printed = part.trim().trim_prefix(stocked.items[portion.source.item].name)
      given = stocked.read_back(printed, portion.source.item)
      expect_within_a_thousandth(given, portion.amount)
      filled = filled.plus(given.over(portion.source.rate))
    }

    expect not filled.is_below(line.need.times(Fraction(999, 1000)))
  }
}
