import random
import ./fixtures { date, usual_day }
import ./plan
import ./printed { amount_in, standard_size, table_rows }
import ./rows { Rows, counted_lots }
import ./sheet

const kit_file: [u8] = embed "../example/kit.csv"
const stock_file: [u8] = embed "../example/stock.csv"
const packs_file: [u8] = embed "../example/packs.csv"
const substitutes_file: [u8] = embed "../example/substitutes.csv"
const expected: [u8] = embed "../example/report.txt"

fn example_files() -> List<List<u8>> {
  [copy kit_file, copy stock_file, copy packs_file, copy substitutes_file]
}

fn request() -> Request { Request { day: usual_day(), min_days: 30, months: 12 } }

fn depot_of(files: [List<u8>]) -> Depot {
  texts = files.map(file => Text(file.utf8_lossy()))
  Depot(depot.Files { kit: texts[0], stock: texts[1], packs: texts[2], substitutes: texts[3] })
}

fn example_depot() -> Depot { depot_of(example_files()) }

test "the example depot's report" {
  expect write(example_depot(), request()) == expected.utf8_lossy()
}

test "each month's count is the one that a report on that day gives" {
  var search = Search()
  rows = projection_section(example_depot(), request(), edit search)
    .lines()[2..]
    .map(line => line.words().list().map(word => Text(word)))
  expect rows.size == 13
  for row in rows {
    day = time.Date.parse(row[0]) else panic("a row starts with its date")
    expect write(example_depot(), Request { ..request(), day, months: 0 })
      .starts_with("On {day} the depot can fully supply {row[1]} household")
  }
}

test "a projection from the 31st keeps to the ends of months" {
  day = date("2028-01-31")
  var search = Search()
  text = projection_section(example_depot(), Request { ..request(), day, months: 2 }, edit search)
  expect text.contains("2028-02-29") and text.contains("2028-03-31")
}

test "a count that may not be the most says so" {
  count = Count { plan: plan.Plan { households: 1, batches: [] }, is_most: false }
  expect headline(request().day, count).lines() == [
    "On 2027-01-08 the depot can fully supply at least 1 household.",
    "The substitutes are too tangled to rule out a higher count.",
  ]
}

test "an item that competes is named, whatever the order of the kit" {
  kit = each(
    "Blanket,1,each\nTowel,1,each\nMat,1,each\nTarp,1,each",
    "Towel,1,each\nBlanket,1,each\nMat,1,each\nTarp,1,each",
  )

  depot = Rows {
    kit: [kit],
    stock: counted_lots([
      ("Blanket", 100),
      ("Towel", 100),
      ("Mat", 100),
      ("Tarp", 100),
      ("Sheet", 1),
    ]),
    substitutes: [
      "Blanket,1,each,Sheet,1,each",
      "Towel,1,each,Blanket,1,each",
      "Mat,1,each,Sheet,1,each",
      "Tarp,1,each,Sheet,1,each",
    ],
  }.depot()

  text = write(depot, request())
  named = text.lines()[1].trim_prefix("Limited by: ").split_text(", ").list()
  expect named.sorted() == ["Blanket", "Mat", "Tarp", "Towel"] and not text.contains("tangled")
}

test "the substitutes of lines that share stock are listed together" {
  depot = Rows {
    kit: ["Blanket,1,each", "Pot,1,each", "Mat,1,each"],
    stock: counted_lots([("Sheet", 2), ("Pan", 1)]),
    substitutes: [
      "Blanket,1,each,Sheet,1,each", "Pot,1,each,Pan,1,each", "Mat,1,each,Sheet,1,each",
    ],
  }.depot()

  rows = write(depot, request())
    .lines()
    .map(line => line.words().list())
    .filter(row => row is [_, "1", "each", _, "1", "each"])
  expect rows.map(row => row[3]) == ["Blanket", "Mat", "Pot"]
}

// An odd number of sheets makes the search branch.
fn tangled_depot(sheets: Int, tarps: Int, pots: Int) -> Depot {
  Rows {
    kit: ["Blanket,2,each", "Mat,2,each", "Pot,1,each"],
    stock: counted_lots([("Sheet", sheets), ("Tarp", tarps), ("Pot", pots)]),
    substitutes: [
      "Blanket,1,each,Sheet,1,each",
      "Blanket,2,each,Tarp,1,each",
      "Mat,1,each,Sheet,1,each",
      "Mat,2,each,Tarp,1,each",
    ],
  }.depot()
}

const doubt = "The substitutes are too tangled to be sure of the limiting items."

test "a count that's certain doesn't hide a doubt about what limits it" {
  hasty = write(tangled_depot(1, 2, 0), Request { ..request(), effort: Effort.brief(0) })
  expect hasty.starts_with(
    "On 2027-01-08 the depot can fully supply 0 households.\nLimited by: Blanket, Mat, Pot\n"
  )
  expect hasty.contains(doubt)

  full = write(tangled_depot(1, 2, 0), request())
  expect full.contains("Limited by: Pot\n") and not full.contains("tangled")
}

test "each month's count says so if the search gave up" {
  hasty = write(tangled_depot(1, 6, 9), Request { ..request(), months: 1, effort: Effort.brief(0) })
  expect hasty.contains("2027-02-08  at least 1  Blanket, Mat\n") and hasty.contains(doubt)
}

test "nothing is bought for fewer households than were counted, though their search gives up" {
  depot = Rows {
    kit: ["Cup,1,each", "Pot,1,each", "Bowl,2,each"],
    stock: counted_lots([("Cup", 9), ("Pot", 5), ("Bowl", 7)]),
    substitutes: ["Bowl,2,each,Cup,1,each", "Pot,2,each,Bowl,1,each"],
  }.depot()

  var search = Search(Effort.brief(0))
  expect not search.can_fill(depot.lines, depot.usable(request().day, 30), 5)

  hasty = write(depot, Request { ..request(), target: 5, effort: Effort.brief(0) })
  expect hasty.contains("fully supply 6 households.")
  expect hasty.contains("Nothing has to be bought to supply 5 households.")
}

test "nothing is bought for a target that the stock meets, though the count gave up below it" {
  depot = Rows {
    kit: ["Cup,1,each", "Pot,2,each", "Bowl,2,each"],
    stock: counted_lots([("Cup", 5), ("Pot", 4), ("Bowl", 2)]),
    substitutes: ["Pot,2,each,Cup,1,each", "Bowl,3,each,Pot,1,each"],
  }.depot()

  hasty = write(depot, Request { ..request(), target: 3, effort: Effort.brief(0) })
  expect hasty.contains("fully supply at least 1 household.")
  expect hasty.contains("Nothing has to be bought to supply 3 households.")
}

// What the table of kit items says that the first could serve with its substitutes.
fn first_alone(text: Str) -> Text { table_rows(text, "Households that each")[0][4] }

test "what a line could serve alone says so if the search gave up" {
  depot = Rows {
    kit: ["Cup,19,each"],
    stock: counted_lots([("Cup", 7), ("Jug", 6), ("Bowl", 3)]),
    substitutes: ["Cup,15,each,Jug,1,each", "Cup,7,each,Bowl,1,each"],
  }.depot()

  expect first_alone(write(depot, Request { ..request(), effort: Effort.brief(0) })) == "at least 4"
  expect first_alone(write(depot, request())) == "5"
}

test "one line may have stock for more households than can be counted" {
  for (replaced, alone) in [
    (5000, "20,000,000,000,000,000,000"),
    (4000, "at least 10,000,000,000,000,000,000"),
  ] {
    depot = Rows {
      kit: ["Salt,5000,g", "Pot,1,each"],
      packs: ["Can,ship,20000000000,each"],
      stock: ["A,Can,1000000000,ship,never,,", "A,Pot,3,each,never,,"],
      substitutes: ["Salt,{replaced},g,Can,1,each"],
    }.depot()

    text = write(depot, Request { ..request(), target: 3 })
    expect text.contains("fully supply 3 households") and first_alone(text) == alone
  }
}

type Small = Int where 1 <= it <= 30
type Crate = Int where 1 <= it <= 2_000_000

// Reads an amount back, in hundredths of a gram, a milliliter or a piece.
fn hundredths_in(amount: Str, unit: Str, crate: Int) -> Int {
  expect unit is "crate" | "kg" | "l" | "g" | "ml" | "each"
  hundredths =
    amount_in(amount).times(Fraction(100)).to_int() else panic("{amount} has over 2 places")
  hundredths * (standard_size(unit)?.to_int() else crate)
}

test "the substitutes as printed make up the shortfall, whatever the size of their packs" (
  thousands: Small,
  thousandths: Small,
  crate: Crate,
  uses: Small,
  households: Small,
  lacking: Crate,
) {
  // The kit asks for a small part of a crate of its own item, and the pots set the count.
  unit = each("g", "ml", "each")
  need = thousands * thousandths
  shortfall = 1 + lacking % (need * households)
  text = write(
    Rows {
      kit: ["Own,0.{thousandths.zero_pad(3)},crate", "Pot,1,each"],
      packs: ["Own,crate,{thousands}000,{unit}", "Other,crate,{crate},{unit}"],
      substitutes: ["Own,{crate},{unit},Other,{uses},crate"],
      stock: [
        "A,Pot,{households},each,never,,",
        "A,Own,{need * households - shortfall},{unit},never,,",
        "A,Other,1000000,crate,never,,",
      ],
    }.depot(),
    Request { ..request(), months: 0 },
  )

  row = text.lines().first_where(line => line.starts_with("  Other ")) else panic("it's listed")
  [_, given, given_unit, "Own", replaced, replaced_unit] =
    row.words().list() else panic("its first row is among the substitutes")

  // No piece is left out, nor as much as a hundredth of what one household gets.
  for (printed, rate) in [
    (hundredths_in(given, given_unit, crate), Int(uses)),
    (hundredths_in(replaced, replaced_unit, thousands * 1000), 1),
  ] {
    left_out = shortfall * rate * 100 - printed
    expect 0 <= left_out < (if unit == "each" { 1 } else { need * rate })
  }
}

test "a tangled depot isn't told to buy for households that it can plainly supply" {
  set_time_limit(120s)
  depot = Rows {
    kit: ["Rice,3,kg", "Tuna,3,each", "Beans,3,kg"],
    stock: [
      "A,Rice,36600,kg,never,,", "A,Tuna,36773,each,never,,", "A,Beans,1687,kg,never,,",
      "A,Soup,14813,each,never,,", "A,Stew,10786,each,never,,", "A,Ham,7697,each,never,,",
    ],
    substitutes: [
      "Rice,1,kg,Beans,1.25,kg", "Rice,1,kg,Soup,3,each", "Rice,1,kg,Stew,2,each",
      "Rice,1,kg,Ham,2,each", "Tuna,1,each,Beans,1.5,kg", "Tuna,1,each,Soup,2,each",
      "Tuna,2,each,Stew,1,each", "Tuna,1,each,Ham,1,each", "Beans,0.5,kg,Rice,1,kg",
      "Beans,0.4,kg,Tuna,2,each", "Beans,1,kg,Soup,2,each", "Beans,0.4,kg,Stew,2,each",
      "Beans,0.4,kg,Ham,1,each",
    ],
  }.depot()

  // The stock is enough for 8,012.
  expect write(depot, Request { ..request(), months: 0, target: 8000 })
    .contains("Nothing has to be bought to supply 8,000 households.")
}

const lentil_stock = [1137, 1534, 4297, 2718, 3790, 1769]

fn lentil_depot(held: [Int]) -> Depot {
  Rows {
    kit: ["Lentils,4,lb", "Tuna,5,each", "Sardines,4,each"],
    stock: [
      "A,Lentils,{held[0]},lb,never,,",
      "A,Tuna,{held[1]},each,never,,",
      "A,Sardines,{held[2]},each,never,,",
      "A,Beans,{held[3]},lb,never,,",
      "A,Canned beans,{held[4]},each,never,,",
      "A,Canned pork,{held[5]},each,never,,",
    ],
    substitutes: [
      "Lentils,1,lb,Beans,1,lb",
      "Lentils,1,lb,Canned beans,3,each",
      "Tuna,2,each,Sardines,3,each",
      "Tuna,2,each,Canned pork,1,each",
      "Sardines,3,each,Canned pork,1,each",
      "Sardines,1,each,Canned beans,2,each",
    ],
  }.depot()
}

const fish_stock = [269, 2925, 2807, 71, 6335, 91]

fn fish_depot(held: [Int]) -> Depot {
  names = ["Sardines", "Tuna", "Pork", "Sausage", "Mackerel", "Ham"]
  Rows {
    kit: ["Sardines,3,each", "Tuna,5,each"],
    stock: counted_lots(List.filled_by(6, at => (names[at], held[at]))),
    substitutes: [
      "Sardines,2,each,Pork,1,each", "Sardines,1,each,Sausage,4,each",
      "Tuna,5,each,Mackerel,4,each", "Tuna,4,each,Ham,1,each", "Tuna,4,each,Pork,2,each",
      "Tuna,1,each,Sardines,1,each",
    ],
  }.depot()
}

test "a depot of three kit items has a certain count" {
  set_time_limit(120s)
  text = write(lentil_depot(lentil_stock), request())
  expect text.starts_with("On 2027-01-08 the depot can fully supply 1,118 households.\n")
  expect not text.contains("tangled") and not text.contains("at least")
}

test "a depot of two has no doubt about what limits it" {
  set_time_limit(120s)
  text = write(fish_depot(fish_stock), request())
  expect text.contains("fully supply 1,546 households.\nLimited by: Sardines\n")
  expect not text.contains("tangled") and not text.contains("at least")
}

test "nor has the first with stock that its cheapest cuts don't settle" {
  set_time_limit(120s)
  held = each([592, 1307, 8174, 2869, 4578, 1000], [1039, 2778, 8589, 1944, 753, 1063])
  expect not write(lentil_depot(held), request()).contains("tangled")
}

test "those kits get a certain report with any stock from none to double" {
  set_time_limit(120s)
  var rng = random.new(u64(each(0..150)))

  // One amount in four is next to none.
  held = (lentil_stock[..] + fish_stock[..]).map(usual => {
    rng.below(if rng.below(4) == 0 { 4 } else { 2 * usual + 1 })
  })

  for depot in [lentil_depot(held[..6]), fish_depot(held[6..])] {
    text = write(depot, request())
    expect not text.contains("tangled") and not text.contains("at least")
  }
}

test "so does a small depot whose lines need no mixing" {
  set_time_limit(120s)
  depot = Rows {
    kit: ["Tuna,6,each", "Ham,5,each", "Soup,2,each", "Egg,3,each"],
    stock: [
      "A,Tuna,29,each,never,,", "A,Ham,29,each,never,,", "A,Soup,3560,each,never,,",
      "A,Egg,4195,each,never,,", "A,Pork,3645,each,never,,", "A,Beans,4106,lb,never,,",
    ],
    substitutes: [
      "Tuna,1,each,Ham,1,each", "Ham,5,each,Pork,1,each", "Egg,3,each,Tuna,1,each",
      "Egg,3,each,Pork,1,each", "Ham,5,each,Tuna,1,each", "Ham,5,each,Beans,3,lb",
      "Ham,1,each,Soup,1,each", "Tuna,1,each,Pork,1,each", "Egg,1,each,Ham,1,each",
      "Soup,2,each,Tuna,1,each",
    ],
  }.depot()

  text = write(depot, request())
  expect text.contains("fully supply 617 households.") and not text.contains("tangled")
}

test "a name can't send commands to the terminal" {
  files = example_files().map(file => file.replace("Co", "\u{1b}[2J").replace("co", "\u{1b}[2J"))
  expect not write(depot_of(files), request()).contains("\u{1b}")
}

type FileIndex = Int where 0 <= it < 4

// Changes one byte of a file, or cuts the file off there.
test "a damaged file is refused or reported on" (file: FileIndex, position: u16, byte: u8?) {
  set_time_limit(120s)
  var files = example_files()
  at = Int(position) % files[file].size
  if byte is some(new) { files[file][at] = new } else { files[file].truncate(at) }
  _ = write(depot_of(files), request()) catch sheet.Mistake(_) { "" }
}
