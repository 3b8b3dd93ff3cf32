import ./depot { Depot, Files }
import ./fixtures { usual_day }
import ./fraction { Fraction }
import ./rows { Rows, stock_header }

const unstocked = Rows {
  kit: ["Tuna,5,each", "Rice,5,oz", "Oil,1,l"],
  packs: [
    "Tuna,case,48,each", "Tuna,odd,1.5,each", "Tuna,fleet,3000000,ship", "Tuna,ship,7000000,each",
    "Rice,case,48,oz", "Oil,case,3,gal",
  ],
}

// The file after these common units of the first items are pulled. It has to be readable.
fn after(stock: Str, wanted: [Fraction], rounding: Rounding = :allowed) -> Text {
  day = usual_day()
  holdings = Depot(Files { ..unstocked.files(), stock }).holdings
  drawn = List.filled_by(wanted.size, item => pulls.draw(holdings, item, wanted[item], day, 30))
  saved = stock_file(stock, holdings, drawn, rounding)
  _ = Depot(Files { ..unstocked.files(), stock: saved })
  saved
}

// The same, for tuna, without the header and with a bar between rows.
fn after_tuna(rows: Str, cans: Int) -> Text {
  after("{stock_header}\n{rows.replace("|", "\n")}\n", [Fraction(cans)]).lines()[1..].join("|")
}

table Case        | before: Str                                   | cans: Int | left: Str {
  exact           | "T,Tuna,3,case,never,1,"                      | 12        | "T,Tuna,2.75,case,never,1,"
  emptied         | "T,Tuna,1,case,never,0,"                      | 48        | ""
  only_held       | "T,Tuna,3,case,never,1,0.5"                   | 72        | "T,Tuna,1.5,case,never,1,0.5"
  opened          | "T,Tuna,3,case,2028-06,1,0"                   | 20        | "T open,Tuna,28,each,2028-06,,|T,Tuna,2,case,2028-06,1,0"
  last_opened     | "T,Tuna,1,case,never,0,"                      | 20        | "T open,Tuna,28,each,never,,"
  half_damaged    | "T,Tuna,1,case,never,,0.5"                    | 20        | "T open,Tuna,4,each,never,,|T,Tuna,0.5,case,never,,0.5"
  part_goes_first | "T,Tuna,3,case,never,0.5,"                    | 20        | "T open,Tuna,4,each,never,,|T,Tuna,2.5,case,never,0.5,"
  split_piece     | "T,Tuna,4,odd,never,,"                        | 1         | "T open,Tuna,5,each,never,,"
  already_empty   | "S,Tuna,0,case,never,,|T,Tuna,2,each,never,," | 1         | "S,Tuna,0,case,never,,|T,Tuna,1,each,never,,"
}

test "a lot falls by what's pulled, and an opened unit gets a row if it must" {
  case = each(Case.all)
  expect after_tuna(case.before, case.cans) == case.left
}

test "an opened unit gets a number only if a lot of that item keeps its name" {
  opened = "Tuna,28,each,never,,"
  kept = "t OPEN,Tuna,9,each,never,all,|T open 2,Tuna,9,each,2020-01,,"
  expect after_tuna("T,Tuna,1,case,never,,|{kept}", 20) == "T open 3,{opened}|{kept}"
  expect after_tuna("T open,Tuna,9,each,never,,|T,Tuna,1,case,never,,", 29) == "T open,{opened}"
  expect after_tuna("T,Tuna,1,case,never,,|T open,Oil,1,l,never,,", 20)
    == "T open,{opened}|T open,Oil,1,l,never,,"
}

test "an opened unit is in grams or milliliters, rounded down only past 6 places" {
  ounce = Fraction(28_349_523_125, 1_000_000_000)
  stock = "{stock_header}\nR,Rice,2,case,never,,\nO,Oil,1,case,never,,\n"
  expect after(stock, [Fraction(0), ounce.times(Fraction(5)), Fraction(1000)]).lines()[1..] == [
    "R open,Rice,1219.029494,g,never,,",
    "R,Rice,1,case,never,,",
    "O open,Oil,10356.235352,ml,never,,",
  ]

  crumb = Fraction(1, 3_000_000)
  expect after("{stock_header}\nR,Rice,2,g,never,,\n", [Fraction(0), Fraction(1).minus(crumb)])
    == "{stock_header}\nR,Rice,1,g,never,,\n"
}

test "where rounding is avoided, only a row that needs it changes unit" {
  ounces = Fraction(5 * 28_349_523_125, 1_000_000_000)
  for (lot, wanted, opened) in [
    ("2,case", ounces, "43,oz"),
    ("2,kg", ounces, "858252.384375,mg"),
    ("1,lb", Fraction(1), "452.59237,g"),
    ("2,kg", Fraction(1, 3), "999.666666,g"),
  ] {
    saved = after("{stock_header}\nR,Rice,{lot},never,,\n", [Fraction(0), wanted], :avoided)
    expect saved.lines()[1] == "R open,Rice,{opened},never,,"
  }
}

test "an opened unit that no cell can hold isn't saved" {
  expect after_tuna("T,Tuna,1,fleet,never,,", 1) fails TooLarge { lot: "T" }
}

test "the rest of the file stays as a spreadsheet wrote it" {
  top = "\u{feff},,,,,,,,,\r\nNote, Quantity,,ITEM,Unit,,Lot,Expires,Damaged,Reserved\r\n\r\n"
    + "\"two\r\nlines\",some,a,Coats,,b,,,,\r\n,,,,,,,,,\r\n"
  stock = "{top}gone,1.00,,tuna,each,,S,2028-01,,\r\n\"=\"\"a\"\", b\",2,c, tuna ,case,d,T,NEVER,,1"
  expect after(stock, [Fraction(21)])
    == "{top}\"=\"\"a\"\", b\",28,c, tuna ,each,d,T open,NEVER,,\r\n"
      + "\"=\"\"a\"\", b\",1,c, tuna ,case,d,T,NEVER,,1"
}
