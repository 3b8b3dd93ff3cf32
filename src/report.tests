// The report's sections. What it says of a search that gives up is in report_doubts.tests.
import ./depots { report_request }
import ./fixtures { date, usual_day }
import ./printed { amount_in, standard_size }
import ./rows { Rows, counted_lots }
import ./sheet

const kit_file: [u8] = embed "../example/kit.csv"
const stock_file: [u8] = embed "../example/stock.csv"
const packs_file: [u8] = embed "../example/packs.csv"
const substitutes_file: [u8] = embed "../example/substitutes.csv"
const expected: [u8] = embed "../example/report.txt"

fn example_files() -> List<List<u8>> {
  [copy kit_file, copy stock_file, copy packs_file, copy substitutes_file]
}

fn depot_of(files: [List<u8>]) -> Depot {
  texts = files.map(file => Text(file.utf8_lossy()))
  Depot(depot.Files { kit: texts[0], stock: texts[1], packs: texts[2], substitutes: texts[3] })
}

fn example_depot() -> Depot { depot_of(example_files()) }

type FileIndex = Int where 0 <= it < 4

type Small = Int where 1 <= it <= 30
type Crate = Int where 1 <= it <= 2_000_000

// Reads an amount back, in hundredths of a gram, a milliliter or a piece.
fn hundredths_in(amount: Str, unit: Str, crate: Int) -> Int {
  expect unit is "crate" | "kg" | "l" | "g" | "ml" | "each"
  hundredths =
    amount_in(amount).times(Fraction(100)).to_int() else panic("{amount} has over 2 places")
  hundredths * (standard_size(unit)?.to_int() else crate)
}

test "the example depot's report is the one in example/report.txt" {
  expect write(example_depot(), report_request()) == expected.utf8_lossy()
}

test "a count that may not be the most says so" {
  count = Count { plan: Plan { households: 1, batches: [] }, is_most: false }
  expect headline(usual_day(), count).lines() == [
    "On 2027-01-08 the depot can fully supply at least 1 household.",
    "The substitutes are too tangled to rule out a higher count.",
  ]
}

test "an item that competes is named, whatever the order of the kit" {
  items = each(["Blanket", "Towel", "Mat", "Tarp"], ["Towel", "Blanket", "Mat", "Tarp"])

  depot = Rows {
    kit: items.map(item => "{item},1,each"),
    stock: counted_lots([
      ("Blanket", 100),
      ("Towel", 100),
      ("Mat", 100),
      ("Tarp", 100),
      ("Sheet", 1),
    ]),
    substitutes: [
      "Blanket,1,each,Sheet,1,each",
      "Towel,1,each,Blanket,1,each",
      "Mat,1,each,Sheet,1,each",
      "Tarp,1,each,Sheet,1,each",
    ],
  }.depot()

  text = write(depot, report_request())
  named = text.lines()[1].trim_prefix("Limited by: ").split_text(", ").list()
  expect named.sorted() == ["Blanket", "Mat", "Tarp", "Towel"] and not text.contains("tangled")
}

test "each month's count is the one that a report on that day gives" {
  var search = Search()
  rows = projection_section(example_depot(), report_request(), edit search)
    .lines()[2..]
    .map(line => line.words().list().map(word => Text(word)))
  expect rows.size == 13
  for row in rows {
    day = time.Date.parse(row[0]) else panic("a row starts with its date")
    expect write(example_depot(), Request { ..report_request(), day, months: 0 })
      .starts_with("On {day} the depot can fully supply {row[1]} household")
  }
}

test "a projection from the 31st keeps to the ends of months" {
  day = date("2028-01-31")
  var search = Search()
  text =
    projection_section(example_depot(), Request { ..report_request(), day, months: 2 }, edit search)
  expect text.contains("2028-02-29") and text.contains("2028-03-31")
}

test "the substitutes of lines that share stock are listed together" {
  depot = Rows {
    kit: ["Blanket,1,each", "Pot,1,each", "Mat,1,each"],
    stock: counted_lots([("Sheet", 2), ("Pan", 1)]),
    substitutes: [
      "Blanket,1,each,Sheet,1,each", "Pot,1,each,Pan,1,each", "Mat,1,each,Sheet,1,each",
    ],
  }.depot()

  rows = write(depot, report_request())
    .lines()
    .map(line => line.words().list())
    .filter(row => row is [_, "1", "each", _, "1", "each"])
  expect rows.map(row => row[3]) == ["Blanket", "Mat", "Pot"]
}

test "the substitutes as printed make up the shortfall, whatever the size of their packs" (
  thousands: Small,
  thousandths: Small,
  crate: Crate,
  uses: Small,
  households: Small,
  lacking: Crate,
) {
  // The kit asks for a small part of a crate of its own item, and the pots set the count.
  unit = each("g", "ml", "each")
  need = thousands * thousandths
  shortfall = 1 + lacking % (need * households)
  text = write(
    Rows {
      kit: ["Own,0.{thousandths.zero_pad(3)},crate", "Pot,1,each"],
      packs: ["Own,crate,{thousands}000,{unit}", "Other,crate,{crate},{unit}"],
      substitutes: ["Own,{crate},{unit},Other,{uses},crate"],
      stock: [
        "A,Pot,{households},each,never,,",
        "A,Own,{need * households - shortfall},{unit},never,,",
        "A,Other,1000000,crate,never,,",
      ],
    }.depot(),
    Request { ..report_request(), months: 0 },
  )

  row = text.lines().first_where(line => line.starts_with("  Other ")) else panic("it's listed")
  [_, given, given_unit, "Own", replaced, replaced_unit] =
    row.words().list() else panic("its first row is among the substitutes")

  // No piece is left out, nor as much as a hundredth of what one household gets.
  for (printed, rate) in [
    (hundredths_in(given, given_unit, crate), Int(uses)),
    (hundredths_in(replaced, replaced_unit, thousands * 1000), 1),
  ] {
    left_out = shortfall * rate * 100 - printed
    expect 0 <= left_out < (if unit == "each" { 1 } else { need * rate })
  }
}

test "a name can't send commands to the terminal" {
  files = example_files().map(file => file.replace("Co", "\u{1b}[2J").replace("co", "\u{1b}[2J"))
  expect not write(depot_of(files), report_request()).contains("\u{1b}")
}

// Changes one byte of a file, or cuts the file off there.
test "a damaged file is refused or reported on" (file: FileIndex, position: u16, byte: u8?) {
  set_time_limit(120s)
  var files = example_files()
  at = Int(position) % files[file].size
  if byte is some(new) { files[file][at] = new } else { files[file].truncate(at) }
  _ = write(depot_of(files), report_request()) catch sheet.Mistake(_) { "" }
}
