import ./fixtures { date }
import ./rows { Rows, stock_header }

fn rice_and_soap(stock: Str = "", substitutes: Str = "") -> Rows {
  Rows {
    kit: ["Rice,5,kg", "Soap,2,each"],
    stock: [stock],
    packs: ["rice,sack,25,kg", "soap,box,5,each"],
    substitutes: [substitutes],
  }
}

fn problem(rows: Rows) -> Text {
  _ = rows.depot() catch e { return "{e}" }
  "none"
}

fn usable_on(day: Str, stock: Str) -> List<Int?> {
  rice_and_soap(stock).depot().usable(date(day), 30).map(amount => amount.to_int())
}

test "lots in different units add up, less what doesn't count" {
  stock = """
    A,rice,10,sack,2027-12-31,2,0.5
    B,RICE,500,g,never,,
    C,rice,99,kg,2027-02-05,,
    A,soap,3,box,never,,0.2
    D,soap,99,box,never,ALL,
    E,soap,99,box,never,1,all
    """
  expect usable_on("2027-01-06", stock) == [287_000, 14]
  expect usable_on("2027-01-07", stock) == [188_000, 14]
}

test "a month alone expires on its first day" {
  expect usable_on("2027-03-02", "A,rice,1,g,2027-04,,") == [1, 0]
  expect usable_on("2027-03-03", "A,rice,1,g,2027-04,,") == [0, 0]
}

test "a substitute is allowed in the direction and ratio of its row" {
  depot = rice_and_soap(substitutes: "rice,1,sack,Pasta,30,kg\nsoap,1,each,rice,100,g").depot()
  expect depot.items.map(item => item.name) == ["Rice", "Soap", "Pasta"]
  rates = depot.lines.map(line => { line.sources[1..].map(source => (source.item, source.rate)) })

  expect rates == [[(2, Fraction(6, 5))], [(0, Fraction(100))]]
}

test "a row's ratio is kept across packs and measures, and a counted substitute stays whole" {
  depot = rice_and_soap(
    substitutes: "rice,400,g,Can,1,each\nsoap,1,box,Gel,0.5,l\nsoap,1,each,Wipe,1,dozen"
  ).depot()
  rates = depot.lines.flat_map(line => {
    line.sources[1..].map(source => (source.rate, source.is_counted))
  })

  expect rates == [(Fraction(1, 400), true), (Fraction(100), false), (Fraction(12), true)]
}

test "a donation that the kit can't use is named, and needs no pack size" {
  expect rice_and_soap("A,Toys,some,crates,,,\nB,toys,1,bag,,,").depot().unused.values() == ["Toys"]
}

table BadLot  | rows: Str                                  | message: Str {
  twice       | "A,rice,1,kg,never,,\na,Rice,1,kg,never,," | "line 3: lot a of Rice is already on line 2"
  nameless    | ",rice,1,kg,never,,"                       | "line 2: lot is blank"
  by_volume   | "A,rice,1,l,never,,"                       | "line 2: Rice is weighed, so it can't be given in \"l\""
  half_a_bar  | "A,soap,0.5,box,never,,"                   | "line 2: quantity doesn't come to a whole number of pieces"
  overbooked  | "A,rice,1,kg,never,2,"                     | "line 2: reserved is more than the lot's quantity"
  flagged     | "A,rice,1,kg,never,,yes"                   | "line 2: damaged is \"yes\", but must be 0 or more"
  local_date  | "A,rice,1,kg,3/4/2027,,"                   | "line 2: expires is \"3/4/2027\", but must be like"
  no_such_day | "A,rice,1,kg,2027-02-29,,"                 | "line 2: expires is \"2027-02-29\", but must be like"
  no_date     | "A,rice,1,kg,,,\nB,rice,1,kg,2027-05,,"    | "line 2: expires is blank, so give a date or write never"
}

test "a lot that's in doubt is refused" {
  bad = each(BadLot.all)
  expect problem(rice_and_soap(bad.rows)).starts_with("stock.csv, {bad.message}")
}

table Stocked | cell: Str | is_read: Bool {
  kit_item    | "rice"    | true
  substitute  | "pasta"   | true
  unused      | "toys"    | false
}

table Written | cell: Str    | is_blank: Bool | lasts: Bool {
  word        | "never"      | false          | true
  capitals    | " NEVER "    | false          | true
  day         | "2028-01-31" | false          | false
  month       | "2028-01"    | false          | false
  empty       | ""           | true           | false
  spaces      | "  "         | true           | false
  quotes      | "\"\""       | true           | false
}

test "stock outlasts every date just where its row says never, and a blank is refused" (
  rows: List<(Stocked, Written, Bool)>,
) {
  var stock = ""
  for lot, (item, expires, is_damaged) in rows {
    stock.add("{lot},{item.cell},1,g,{expires.cell},,{if is_damaged { "all" } else { "" }}\n")
  }

  substitutes = "rice,1,g,pasta,1,g"
  if rows.find_where(((item, expires, _)) => item.is_read and expires.is_blank) is some(at) {
    expect problem(rice_and_soap(stock, substitutes))
      == "stock.csv, line {at + 2}: expires is blank, so give a date or write never"
    return
  }

  last_day = date("9999-12-31")
  lasting =
    rows.count(((item, expires, is_damaged)) => item.is_read and expires.lasts and not is_damaged)
  expect fraction.total(rice_and_soap(stock, substitutes).depot().usable(last_day, 0))
    == Fraction(lasting)
}

test "a misspelled reserved column is refused" {
  files = Files { kit: "item,quantity,unit\nrice,1,g", stock: stock_header.replace("ved", "vd") }
  expect Depot(files) fails sheet.Mistake { line: 1, .. }
}

test "a kit that's in doubt is refused" {
  expect problem(Rows { kit: [] }) == "kit.csv, line 1: the kit has no items"
  expect problem(Rows { kit: ["rice,1,kg", "Rice,2,kg"] })
    == "kit.csv, line 3: Rice is already in the kit"
  expect problem(Rows { kit: ["rice,0,kg"] }) == "kit.csv, line 2: quantity must be more than 0"
  expect problem(Rows { kit: ["pot,0.5,each"] })
    == "kit.csv, line 2: quantity doesn't come to a whole number of pieces"
}

test "a substitute that's in doubt is refused" {
  expect problem(rice_and_soap(substitutes: "pasta,1,kg,rice,1,kg"))
    == "substitutes.csv, line 2: pasta isn't in the kit"
  expect problem(rice_and_soap(substitutes: "rice,2,kg,rice,1,kg"))
    == "substitutes.csv, line 2: rice already counts as rice"
  expect problem(rice_and_soap(substitutes: "rice,1,kg,pasta,1,kg\nrice,1,kg,pasta,2,kg"))
    == "substitutes.csv, line 3: pasta already counts as rice"
  expect problem(rice_and_soap(substitutes: "rice,1,kg,pasta,0,kg"))
    == "substitutes.csv, line 2: substitute_quantity must be more than 0"
}
