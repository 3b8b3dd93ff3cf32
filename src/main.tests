// These tests run the real main on a simulated machine.
import file_details
import random
import system { FakeDisk }
import server/scenarios { CommandResult, read_file, run_command, start_command, write_file }
import ./paperwork { Paperwork, Unit, item_names, report_days }
import ./printed { amount_in, ignored_title, number_in, ranked_goals, table_rows }
import ./rows { Rows, output_of, packs_header, stock_header, substitutes_header }

// Runs a test's commands on a machine that has a small depot in the folder d, with neither optional
// file.
fn with_depot(scene: fn()) {
  small = Rows {
    kit: ["Rice,5,lb", "Soap,2,each"],
    stock: ["A,Rice,50,lb,2027-04-01,,", "B,Soap,30,each,never,4,2"],
  }.files()

  scenarios.run(
    main,
    autostart: false,
    files: [("d/kit.csv", small.kit), ("d/stock.csv", small.stock)],
    scene,
  )
}

fn first_line(arguments: Str) -> Text { run_command(arguments).stdout.cut('\n').0 }

test "the day and the margin decide what counts" with scenarios {
  with_depot(() => {
    expect first_line("d --date 2027-03-02")
      == "On 2027-03-02 the depot can fully supply 10 households."
    expect first_line("d --date 2027-03-03")
      == "On 2027-03-03 the depot can fully supply 0 households."
    expect first_line("d --date 2027-03-03 --min-days 29")
      == "On 2027-03-03 the depot can fully supply 10 households."
    expect first_line("d").starts_with("On {time.date(Clock.now())} ")
  })
}

test "a target is met in whole packs" with scenarios {
  with_depot(() => {
    write_file("d/kit.csv", "item,quantity,unit,buy_in\nRice,5,lb,kg\nSoap,2,each,\n")
    expect run_command("d --date 2027-01-07 --target 20").stdout.contains("""
      Purchases to supply 20 households
        Buy   Amount  Unit
        Rice      23  kg
        Soap      16  each
      """)
    expect run_command("d --date 2027-01-07 --target 10").stdout
      .contains("Nothing has to be bought to supply 10 households.")
    expect run_command("d --target {Int.max_value()}").stdout.contains("18,446,744,073,709,551,590")
    expect run_command("d --target 0").exit_code == 2
  })
}

test "a list that gains just one household comes first" with scenarios {
  depot = Rows {
    kit: ["Rice,2,kg", "Oil,1,l", "Soap,1,each"],
    stock: ["A,Rice,20,kg,2028-01-31,,", "B,Oil,11,l,2028-01-31,,", "C,Soap,20,each,never,,"],
  }

  depot.install(() => {
    expect output_of("--months 0") == """
      On 2027-01-08 the depot can fully supply 10 households.
      Limited by: Rice

      Purchases that raise the count most (pick one list; each goes until the next item runs out)
        Households  Gain  Buy   Amount  Unit
                11    +1  Rice       2  kg
                20   +10  Rice      20  kg
                          Oil        9  l
      For any other number of households, use --target.

      Households that each kit item could serve, taken alone
        Item  Per kit  Unit  Own stock  With substitutes
        Rice        2  kg           10                10
        Oil         1  l            11                11
        Soap        1  each         20                20

      Stock (Expiring means expired, or with under 30 days left)
        Item  Unit  Usable  Reserved  Damaged  Expiring
        Rice  kg        20         0        0         0
        Oil   l         11         0        0         0
        Soap  each      20         0        0         0

      """
  })
}

test "a report in Spanish units keeps to the ends of months, and buys whole packs" with scenarios {
  depot = Rows {
    kit: ["Rice,10,lb,quintal", "Soap,4,each,box"],
    has_buy_in: true,
    packs: ["Rice,quintal,100,libra", "Soap,box,6,docena"],
    stock: [
      "R1,Rice,1,quintal,2028-04,,", "R2,Rice,2,quintal,2029-01-31,,", "S1,Soap,2,box,never,,",
    ],
  }

  depot.install(() => {
    ran = run_command("d --date 2028-01-31 --months 2 --target 45")
    expect ran.exit_code == 0 and ran.stderr == ""
    expect ran.stdout == """
      On 2028-01-31 the depot can fully supply 30 households.
      Limited by: Rice

      Month by month, if no stock arrives or leaves
        Date        Households  Limited by  Lots newly too near expiry
        2028-01-31          30  Rice
        2028-02-29          30  Rice
        2028-03-31          20  Rice        Rice

      Purchases to supply 45 households
        Buy   Amount  Unit
        Rice       2  quintal
        Soap       1  box

      Households that each kit item could serve, taken alone
        Item  Per kit  Unit  Own stock  With substitutes
        Rice       10  lb           30                30
        Soap        4  each         36                36

      Stock (Expiring means expired, or with under 30 days left)
        Item  Unit  Usable  Reserved  Damaged  Expiring
        Rice  lb       300         0        0         0
        Soap  each     144         0        0         0

      """
  })
}

test "a lot that's a day short of the margin shows as expiring, apart from what's reserved"
    with scenarios {
  depot = Rows {
    kit: ["Rice,5,lb", "Soap,2,each"],
    stock: ["R1,Rice,52,lb,2027-11-30,,", "R2,Rice,40,lb,2027-02-06,5,", "S1,Soap,21,each,never,,"],
  }

  depot.install(() => {
    expect output_of("--months 0") == """
      On 2027-01-08 the depot can fully supply 10 households.
      Limited by: Rice, Soap

      Purchases to supply 11 households
        Buy   Amount  Unit
        Rice       3  lb
        Soap       1  each
      For any other number of households, use --target.

      Households that each kit item could serve, taken alone
        Item  Per kit  Unit  Own stock  With substitutes
        Rice        5  lb           10                10
        Soap        2  each         10                10

      Stock (Expiring means expired, or with under 30 days left)
        Item  Unit  Usable  Reserved  Damaged  Expiring
        Rice  lb        52         5        0        35
        Soap  each      21         0        0         0

      """
  })
}

test "there's a ranked list for each count at which an item runs out, up to five" (seed: u64)
    with scenarios {
  set_time_limit(120s)
  var rng = random.new(seed)
  held = List.filled_by(2 + rng.below(9), _ => rng.below(10))
  depot = Rows {
    kit: List.filled_by(held.size, item => "Item{item},1,each"),
    stock: List.filled_by(held.size, item => "A,Item{item},{held[item]},each,never,,"),
  }

  depot.install(() => {
    counts = Set.of(held).keys().sorted()
    expect ranked_goals(run_command("d --months 0").stdout) == counts[1..].first_items(5)
  })
}

test "a substitute isn't rounded away in a large pack" with scenarios {
  depot = Rows {
    kit: ["Water,20,l", "Soap,1,each", "Pot,1,each"],
    packs: ["Bottled,pallet,1000,l", "Bar,box,144,each"],
    substitutes: ["Water,1000,l,Bottled,1,pallet", "Soap,144,each,Bar,1,box"],
    stock: [
      "A,Water,191,l,never,,", "B,Bottled,2,pallet,never,,", "C,Soap,9,each,never,,",
      "D,Bar,1,box,never,,", "E,Pot,10,each,never,,",
    ],
  }

  depot.install(() => {
    expect table_rows(run_command("d").stdout, "Substitutes that")
      == [["Bottled", "9", "l", "Water", "9", "l"], ["Bar", "1", "each", "Soap", "1", "each"]]
  })
}

test "a can and loose beans make up one household's line" with scenarios {
  depot = Rows {
    kit: ["Beans,500,g"],
    stock: ["A,Beans,10,kg,2028-01-31,,", "B,Canned beans,100,each,2029-01-31,,"],
    substitutes: ["Beans,400,g,Canned beans,1,each"],
  }

  depot.install(() => {
    expect output_of("--months 0 --target 100") == """
      On 2027-01-08 the depot can fully supply 100 households.
      Limited by: Beans

      Nothing has to be bought to supply 100 households.

      Households that each kit item could serve, taken alone
        Item   Per kit  Unit  Own stock  With substitutes
        Beans      500  g            20               100

      Substitutes that the count relies on
        Give          Amount  Unit  In place of  Amount  Unit
        Canned beans     100  each  Beans        40,000  g

      Stock (Expiring means expired, or with under 30 days left)
        Item          Unit  Usable  Reserved  Damaged  Expiring
        Beans         g     10,000         0        0         0
        Canned beans  each     100         0        0         0

      """
  })
}

test "a tuna and two pork make up five tuna" with scenarios {
  depot = Rows {
    kit: ["Tuna,5,each"],
    stock: ["A,Tuna,100,each,2029-01-31,,", "B,Pork,200,each,2029-01-31,,"],
    substitutes: ["Tuna,2,each,Pork,1,each"],
  }

  depot.install(() => {
    expect output_of("--months 0 --target 110") == """
      On 2027-01-08 the depot can fully supply 100 households.
      Limited by: Tuna

      Purchases to supply 110 households
        Buy   Amount  Unit
        Tuna      50  each

      Households that each kit item could serve, taken alone
        Item  Per kit  Unit  Own stock  With substitutes
        Tuna        5  each         20               100

      Substitutes that the count relies on
        Give  Amount  Unit  In place of  Amount  Unit
        Pork     200  each  Tuna            400  each

      Stock (Expiring means expired, or with under 30 days left)
        Item  Unit  Usable  Reserved  Damaged  Expiring
        Tuna  each     100         0        0         0
        Pork  each     200         0        0         0

      """
  })
}

test "what a piece gives beyond one household's need helps nobody else" with scenarios {
  depot = Rows {
    kit: ["Tuna,5,each", "Soap,1,each"],
    stock: [
      "A,Tuna,10,each,2029-01-31,,",
      "B,Pork,230,each,2029-01-31,20,10",
      "C,Soap,90,each,never,,",
      "D,Winter coats,12,box,,,",
    ],
    substitutes: ["Tuna,2,each,Pork,1,each"],
  }

  depot.install(() => {
    expect output_of("--months 0") == """
      On 2027-01-08 the depot can fully supply 70 households.
      Limited by: Tuna

      Purchases that raise the count most (pick one list; each goes until the next item runs out)
        Households  Gain  Buy   Amount  Unit
                90   +20  Tuna      60  each
      For any other number of households, use --target.

      Households that each kit item could serve, taken alone
        Item  Per kit  Unit  Own stock  With substitutes
        Tuna        5  each          2                70
        Soap        1  each         90                90

      Substitutes that the count relies on
        Give  Amount  Unit  In place of  Amount  Unit
        Pork     200  each  Tuna            340  each

      Stock (Expiring means expired, or with under 30 days left)
        Item  Unit  Usable  Reserved  Damaged  Expiring
        Tuna  each      10         0        0         0
        Soap  each      90         0        0         0
        Pork  each     200        20       10         0

      In stock, but neither in the kit nor a substitute: Winter coats

      """
  })
}

test "two substitutes make up a line between them" with scenarios {
  depot = Rows {
    kit: ["Tuna,5,each"],
    stock: ["A,Pork,20,each,2029-01-31,,", "B,Sardines,20,each,2029-01-31,,"],
    substitutes: ["Tuna,2,each,Pork,1,each", "Tuna,1,each,Sardines,2,each"],
  }

  depot.install(() => {
    expect output_of("--months 0 --target 10") == """
      On 2027-01-08 the depot can fully supply 10 households.
      Limited by: Tuna

      Nothing has to be bought to supply 10 households.

      Households that each kit item could serve, taken alone
        Item  Per kit  Unit  Own stock  With substitutes
        Tuna        5  each          0                10

      Substitutes that the count relies on
        Give      Amount  Unit  In place of  Amount  Unit
        Pork          20  each  Tuna             40  each
        Sardines      20  each  Tuna             10  each

      Stock (Expiring means expired, or with under 30 days left)
        Item      Unit  Usable  Reserved  Damaged  Expiring
        Tuna      each       0         0        0         0
        Pork      each      20         0        0         0
        Sardines  each      20         0        0         0

      """
  })
}

test "lines that share a substitute are both mixed, month by month" with scenarios {
  depot = Rows {
    kit: ["Tuna,5,each", "Beans,500,g"],
    stock: [
      "A,Tuna,10,each,2029-01-31,,", "B,Beans,1,kg,2027-02-28,,", "C,Pork,30,each,2029-01-31,,",
    ],
    substitutes: ["Tuna,2,each,Pork,1,each", "Beans,400,g,Pork,1,each"],
  }

  depot.install(() => {
    expect output_of("--months 1 --target 10") == """
      On 2027-01-08 the depot can fully supply 10 households.
      Limited by: Tuna, Beans

      Month by month, if no stock arrives or leaves
        Date        Households  Limited by   Lots newly too near expiry
        2027-01-08          10  Tuna, Beans
        2027-02-08           7  Tuna, Beans  Beans

      Nothing has to be bought to supply 10 households.

      Households that each kit item could serve, taken alone
        Item   Per kit  Unit  Own stock  With substitutes
        Tuna         5  each          2                13
        Beans      500  g             2                20

      Substitutes that the count relies on
        Give  Amount  Unit  In place of  Amount  Unit
        Pork      20  each  Tuna             40  each
        Pork      10  each  Beans         4,000  g

      Stock (Expiring means expired, or with under 30 days left)
        Item   Unit  Usable  Reserved  Damaged  Expiring
        Tuna   each      10         0        0         0
        Beans  g      1,000         0        0         0
        Pork   each      30         0        0         0

      """
  })
}

test "small pieces and a liquid make up one piece" with scenarios {
  depot = Rows {
    kit: ["Soap,1,each"],
    stock: ["A,Hotel soap,7,each,never,,", "B,Liquid soap,50,ml,never,,"],
    substitutes: ["Soap,1,each,Hotel soap,4,each", "Soap,1,each,Liquid soap,200,ml"],
  }

  depot.install(() => {
    expect output_of("--months 0 --target 2") == """
      On 2027-01-08 the depot can fully supply 2 households.
      Limited by: Soap

      Nothing has to be bought to supply 2 households.

      Households that each kit item could serve, taken alone
        Item  Per kit  Unit  Own stock  With substitutes
        Soap        1  each          0                 2

      Substitutes that the count relies on
        Give         Amount  Unit  In place of  Amount  Unit
        Hotel soap        7  each  Soap           1.75  each
        Liquid soap      50  ml    Soap           0.25  each

      Stock (Expiring means expired, or with under 30 days left)
        Item         Unit  Usable  Reserved  Damaged  Expiring
        Soap         each       0         0        0         0
        Hotel soap   each       7         0        0         0
        Liquid soap  ml        50         0        0         0

      """
  })
}

table Spelling | cell: Str | is_known: Bool {
  as_in_kit    | "Rice"    | true
  in_capitals  | "SOAP"    | true
  accented     | "Ríce"    | false
  spaced       | "So ap"   | false
  unrelated    | "Coats"   | false
}

test "whatever is printed ends with just the stock that was ignored" (rows: [Spelling?; 4])
    with scenarios {
  set_time_limit(120s)
  with_depot(() => {
    var stock = "{stock_header}\nA,Rice,50,lb,never,,\nA,Soap,30,each,never,,\n"
    var ignored = List<Text>()
    for lot, row in rows {
      spelling = row else continue
      unit = if spelling is :as_in_kit { "lb" } else { "each" }
      stock.add("{lot},{spelling.cell},1,{unit},never,,\n")
      if not spelling.is_known { ignored.push_unique(spelling.cell) }
    }

    write_file("d/stock.csv", stock)
    printed =
      run_command("d {each("", "--target 99", "--pack 1", "--pack 2 --save new.csv")}").stdout
    expect printed.cut_text("\n\n{ignored_title}").1
      == if ignored.is_empty() { none } else { "{ignored.join(", ")}\n" }
  })
}

test "an empty depot is told what one kit takes" with scenarios {
  with_depot(() => {
    write_file("d/stock.csv", stock_header)
    output = run_command("d").stdout
    expect output.contains("supply 0 households.\nLimited by: Rice, Soap\n")
    expect output.contains("""
      Purchases to supply 1 household
        Buy   Amount  Unit
        Rice       5  lb
        Soap       2  each
      """)
  })
}

test "a mistake in a file exits with 1, and prints no count" with scenarios {
  with_depot(() => {
    write_file("d/packs.csv", "{packs_header}\nRice,sack,0,kg\n")
    expect run_command("d") == CommandResult {
      exit_code: 1,
      stderr: "readiness: packs.csv, line 2: quantity must be more than 0\n",
    }
  })
}

test "a lot that's listed twice is refused, though its capitals differ" with scenarios {
  with_depot(() => {
    write_file("d/stock.csv", "{stock_header}\nR1,Rice,50,lb,never,,\nr1,rice,50,lb,never,,\n")
    expect run_command("d --date 2027-01-08") == CommandResult {
      exit_code: 1,
      stderr: "readiness: stock.csv, line 3: lot r1 of rice is already on line 2\n",
    }
  })
}

test "a forgotten date is refused, though the item has no other lot" with scenarios {
  depot = Rows { kit: ["Milk,1,l"], stock: ["A,Milk,50,l,,,"] }

  depot.install(() => {
    expect run_command("d --date {each("2027-01-08", "2035-01-08")} --months 0") == CommandResult {
      exit_code: 1,
      stderr: "readiness: stock.csv, line 2: expires is blank, so give a date or write never\n",
    }
  })
}

test "absurd stock is refused" with scenarios {
  depot = Rows { kit: ["Salt,0.000001,mg"], stock: ["A,Salt,9000000000000,kg,never,,"] }

  depot.install(() => {
    expect run_command("d") == CommandResult {
      exit_code: 1,
      stderr: "readiness: there are too many kits to count; check the units\n",
    }
  })
}

test "a wrong option or a file that can't be read exits with 2" with scenarios {
  with_depot(() => {
    expect run_command("x") == CommandResult {
      exit_code: 2,
      stderr: "readiness: \"x/kit.csv\": no such file or folder\n",
    }

    expect run_command("d --min-days -1").exit_code == 2
    expect run_command("d --date 2027-02-30").exit_code == 2
    expect run_command("d --months {each(99_999, Int.max_value())}")
      == CommandResult { exit_code: 2, stderr: "readiness: --months goes past the year 9999\n" }
    expect run_command("--help").stdout.contains("usage")

    write_file("d/substitutes.csv", [u8(0xff)])
    expect run_command("d").exit_code == 2
  })
}

test "a file whose name has other capitals is refused, and not left out" with scenarios {
  with_depot(() => {
    (name, right, text, options) = each(
      (
        "Substitutes.csv",
        "substitutes.csv",
        "{substitutes_header}\nRice,1,lb,Soap,1,each\n",
        "--months 0",
      ),
      ("PACKS.CSV", "packs.csv", "{packs_header}\nRice,quintal,100,lb\n", "--pack 1"),
    )
    write_file("d/{name}", text)
    expect run_command("d --date 2027-01-08 {options}") == CommandResult {
      exit_code: 2,
      stderr: "readiness: {name} has to be named {right}, in small letters\n",
    }

    write_file("d/{right}", text)
    expect run_command("d --date 2027-01-08 {options}").exit_code == 0
  })
}

type Entry = absent | file | link_to_file | link_to_nothing

fn put(entry: Entry, name: Str, text: Str) {
  if entry is :file { io.save("d/{name}", text) }
  if entry is :link_to_nothing { file_details.make_symlink("gone", "d/{name}") }
  if entry is :link_to_file {
    io.save("d/{text}", text)
    file_details.make_symlink_below(io.Folder.open_to_edit("d"), name, text)
  }
}

test "a file is taken as empty only if the folder has nothing by that name, in any capitals" (
  right: Entry,
  other: Entry,
  capitals: [Bool; 15],
) with Fs, Disk, FileInfo, FileControl = FakeDisk.new() {
  name = each("packs.csv", "substitutes.csv")
  var spelled = ""
  for at in 0..name.size {
    letter = name[at..at + 1]
    spelled.add(if capitals[at] { letter.upper_ascii() } else { Text(letter) })
  }

  if spelled == name { return }
  io.make_folders("d")
  for needed in ["kit.csv", "stock.csv"] { put(:file, needed, "") }
  put(right, name, "right")
  put(other, spelled, "other")

  files = read_files("d") catch _ {
    expect right is :link_to_nothing or (right is :absent and other is not :absent)
    return
  }

  text = if name == "packs.csv" { files.packs } else { files.substitutes }
  expect text == if right is :absent and other is :absent { "" } else { "right" }
}

test "a reader that goes away ends the tool with 141" with scenarios {
  with_depot(() => {
    process = start_command("d")
    process.close_output()
    expect process.wait_for_exit(1m) == 141
  })
}

type SmallTarget = Int where 1 <= it <= 4

test "the report on a drawn depot's files agrees with packing its kits one by one" (
  papers: Paperwork,
  target: SmallTarget?,
) with scenarios {
  set_time_limit(120s)
  papers.rows().install(() => {
    option = if target is some(households) { " --target {households}" } else { "" }
    ran = run_command("d --date {report_days[0]} --months 2{option}")
    expect ran.exit_code == 0 and ran.stderr == "" and not ran.stdout.contains("tangled")

    most = papers.sample.most([0, 1, 2], papers.held(0))
    lines = ran.stdout.lines()
    expect lines[0]
      == "On {report_days[0]} the depot can fully supply {most.with_noun("household", "households")}."
    papers.sample.expect_limiting(papers.held(0), items_in(lines[1].trim_prefix("Limited by: ")))

    expect_projection(papers, ran.stdout)
    expect_purchases(papers, ran.stdout, most, target)
    expect_kit(papers, ran.stdout)
    expect_substitutes(papers, ran.stdout, most)
    expect_stock(papers, ran.stdout)
  })
}

fn item_called(name: Str) -> Int { item_names.find(name) else panic("no item is called {name}") }

fn items_in(names: Str) -> List<Int> { names.split_text(", ").map(name => item_called(name)) }

fn unit_of(papers: Paperwork, item: Int) -> Unit {
  papers.report_unit(item) else panic("the item is used")
}

// Rounds down to a multiple of `step` millionths.
fn shown(portions: Int, unit: Unit, step: Int) -> Text {
  millionths = portions * unit.per_portion / step * step
  "{(millionths / 1_000_000).with_commas()}.{(millionths % 1_000_000).zero_pad(6)}".without_trailing_zeros()
}

fn expect_projection(papers: Paperwork, report: Str) {
  rows = table_rows(report, "Month by month")
  expect rows.map(row => row[0]) == report_days
  for month, row in rows {
    held = papers.held(month)
    expect number_in(row[1]) == papers.sample.most([0, 1, 2], held)
    papers.sample.expect_limiting(held, items_in(row[2]))

    before = papers.held(max(month - 1, 0))
    lost = [0, 1, 2, 3].filter(
      item => held[item] < before[item] and papers.report_unit(item) is not none
    )
    expect row[3..].flat_map(names => items_in(names)) == lost
  }
}

fn expect_purchases(papers: Paperwork, report: Str, most: Int, target: Int?) {
  if target is none {
    papers.sample.expect_no_list_skipped(papers.held(0), ranked_goals(report))
  }

  // With no target and no ranked lists, there's a list for one more household.
  var lists = List<(Int, List<(Int, Int)>)>()
  var rows = table_rows(report, "Purchases that raise")
  if rows.is_empty() {
    households = target else most + 1
    goal = households.with_noun("household", "households")
    expect report.contains("Nothing has to be bought to supply {goal}.") == (households <= most)
    rows = table_rows(report, "Purchases to supply {goal}\n")
    lists.push((households, []))
  } else {
    expect target is none
  }

  for row in rows {
    if row is [households, gain, _, _, _] {
      expect number_in(gain) == number_in(households) - most and number_in(gain) > 0
      lists.push((number_in(households), []))
    }

    [.., name, packs, unit] = row else panic("a purchase has three cells")
    expect unit == papers.buying_unit(item_called(name))
    lists[lists.size - 1].1.push((item_called(name), number_in(packs)))
  }

  for (households, list) in lists {
    papers.sample.expect_just_enough(papers.held(0), papers.pack_sizes(), list, households)
  }
}

fn expect_kit(papers: Paperwork, report: Str) {
  held = papers.held(0)
  expected: List<List<Text>> = List.filled_by(3, item => [
    item_names[item],
    shown(papers.sample.needs[item], unit_of(papers, item), 1),
    unit_of(papers, item).name,
    "{held[item] / papers.sample.needs[item]}",
    "{papers.sample.most([item], held)}",
  ])

  expect table_rows(report, "Households that each") == expected
}

// An amount is rounded down to 2 places, so it stands for portions from `low` up to `high`.
data Span { low: F64, high: F64 }

fn portions_in(cell: Str, unit: Unit) -> Span {
  amount = amount_in(cell).to_float()
  per_portion = F64(unit.per_portion) / 1e6
  Span { low: (amount - 1e-6) / per_portion, high: (amount + 0.01) / per_portion }
}

// An amount is in its item's unit, unless that's a pack and too large to show it in.
fn handout_unit(papers: Paperwork, item: Int, name: Str) -> Unit {
  usual = unit_of(papers, item)
  if name == usual.name { return usual }
  expect usual.name is "bag" | "case" and name == papers.metric_unit(item).name
  papers.metric_unit(item)
}

// Handing out the substitutes as listed keeps to their ratios, and leaves enough of each line's
// own.
fn expect_substitutes(papers: Paperwork, report: Str, most: Int) {
  var left = papers.held(0).map(portions => F64(portions))
  var owed = papers.sample.needs.map(need => F64(need * most))
  for row in table_rows(report, "Substitutes that") {
    (item, line) = (item_called(row[0]), item_called(row[3]))
    given = portions_in(row[1], handout_unit(papers, item, row[2]))
    replaced = portions_in(row[4], handout_unit(papers, line, row[5]))
    ratio = papers.sample.ratios[line][item] else panic("{row[0]} may not replace {row[3]}")
    expect given.high * F64(ratio.replaces) >= replaced.low * F64(ratio.uses)
    left[item] -= given.low
    expect left[item] >= 0.0
    owed[line] -= replaced.high
  }

  for line in 0..3 { expect left[line] >= owed[line] }
}

fn expect_stock(papers: Paperwork, report: Str) {
  var expected = List<List<Text>>()
  for item, usable in papers.held(0) {
    unit = papers.report_unit(item) else continue
    lots = papers.lots[item]
    parts = [
      usable,
      lots.sum(lot => lot.reserved),
      lots.sum(lot => lot.damaged),
      papers.sample.portions[item] - usable,
    ]
    names: List<Text> = [item_names[item], unit.name]
    expected.push(names + parts.map(portions => shown(portions, unit, 10_000)))
  }

  expect table_rows(report, "Stock (") == expected
  expect report.ends_with("nor a substitute: Elm\n") == (expected.size == 3)
}

test "a drawn depot's order, as printed, makes whole kits of just what its saved stock loses" (
  drawn: Paperwork,
  size: Size,
) with scenarios {
  set_time_limit(120s)

  // Small needs make for more households to choose among.
  papers = Paperwork { ..drawn, sample: drawn.sample.with_small_needs() }
  most = papers.sample.most([0, 1, 2], papers.held(0))
  if most == 0 { return }
  households = 1 + size % most
  substitutes = [0, 1, 2, 3].filter(item => papers.sample.lines_replaced_by(item).size > 0)
  choices: List<Text> = [""]
  prefer = each(choices + substitutes.map(item => " --prefer {item_names[item]}"))
  papers.rows().install(() => {
    dated = "d --date {report_days[0]} --months 0"
    before = run_command(dated).stdout
    ran = run_command("{dated} --pack {households}{prefer} --save new.csv")
    rest = (most - households).with_noun("household", "households")
    ignored = if papers.report_unit(3) is none { "\n{ignored_title}Elm\n" } else { "" }
    expect ran.exit_code == 0 and ran.stdout.ends_with("can fully supply {rest}.\n{ignored}")

    write_file("d/stock.csv", read_file("new.csv") else panic("it was saved"))
    after = run_command(dated).stdout
    supplied =
      after.lines()[0].cut_text(" fully supply ").1?.trim_suffix(".") else panic("it's read")
    expect ran.stderr
      == if supplied == rest {
        ""
      } else {
        "readiness: an opened unit was rounded down, so the saved stock supplies {supplied}\n"
      }

    (given, taken) =
      (expect_whole_kits(papers, ran.stdout, households), expect_pulls(papers, ran.stdout))
    for item, row in table_rows(after, "Stock (") {
      left = portions_in(row[2], unit_of(papers, item))
      expect taken[item].overlaps(given[item])
      expect taken[item].plus(left).overlaps(exact_span(papers.held(0)[item]))
      expect row[3..] == table_rows(before, "Stock (")[item][3..]
    }
  })
}

fn exact_span(portions: Int) -> Span { Span { low: F64(portions), high: F64(portions) } }

fn Span.plus(self, other: Span) -> Span { Span { low: @low + other.low, high: @high + other.high } }

fn Span.times(self, factor: F64) -> Span { Span { low: @low * factor, high: @high * factor } }

fn Span.overlaps(self, other: Span) -> Bool { @low <= other.high and other.low <= @high }

fn order_portions(papers: Paperwork, item: Int, amount: Str, unit: Str) -> Span {
  portions_in(amount, match unit {
    "bag" => papers.unit(item, :bag)
    "case" => papers.unit(item, :case)
    "g" | "ml" => papers.common_unit(item, unit)
    else => handout_unit(papers, item, unit)
  })
}

// Each line's kits are numbered from 1 to `households`. Returns what they take of each item.
fn expect_whole_kits(papers: Paperwork, order: Str, households: Int) -> List<Span> {
  var given = List.filled(4, exact_span(0)), numbered = [0; 3]
  for row in table_rows(order, "Put in each kit") {
    line = item_called(row[0])
    (first, last) = row[1].cut('-')
    expect number_in(first) == numbered[line] + 1
    kits = number_in(last else first) - numbered[line]
    numbered[line] += kits

    var filled = 0.0
    for part in row[2].split_text(" + ") {
      [name, amount, unit] = part.words().list() else panic("{part} has three words")
      item = item_called(name)
      ratio = papers.sample.ratio(line, item) else panic("{name} may not replace {row[0]}")
      portions = order_portions(papers, item, amount, unit)
      filled += portions.high * F64(ratio.replaces) / F64(ratio.uses)
      given[item] = given[item].plus(portions.times(F64(kits)))
    }

    expect filled >= F64(papers.sample.needs[line])
  }

  expect numbered == [households; 3]
  given
}

// No lot gives more than its usable stock. Returns what's taken of each item.
fn expect_pulls(papers: Paperwork, order: Str) -> List<Span> {
  var taken = List.filled(4, exact_span(0))
  for row in table_rows(order, "Pull from stock") {
    (item, lot) = (item_called(row[0]), number_in(row[1]))
    var pulled = exact_span(0)
    for part in row[3].split_text(" + ") {
      [amount, unit] = part.words().list() else panic("{part} has two words")
      pulled = pulled.plus(order_portions(papers, item, amount, unit))
    }

    expect papers.lots[item][lot].expiry.months_good > 0
      and pulled.low <= F64(papers.free(item, lot))
    taken[item] = taken[item].plus(pulled)
  }

  taken
}
