import ./plan
import ./sheet

const kit_file: [u8] = embed "../example/kit.csv"
const stock_file: [u8] = embed "../example/stock.csv"
const packs_file: [u8] = embed "../example/packs.csv"
const substitutes_file: [u8] = embed "../example/substitutes.csv"
const expected: [u8] = embed "../example/report.txt"

fn example_files() -> List<List<u8>> {
  [copy kit_file, copy stock_file, copy packs_file, copy substitutes_file]
}

fn request() -> Request {
  Request { day: time.Date.of(2027, 1, 8) else panic("that's a date"), min_days: 30, months: 12 }
}

fn depot_of(files: [List<u8>]) -> Depot {
  texts = files.map(file => Text(file.utf8_lossy()))
  Depot(depot.Files { kit: texts[0], stock: texts[1], packs: texts[2], substitutes: texts[3] })
}

fn example_depot() -> Depot { depot_of(example_files()) }

test "the example depot's report" {
  expect write(example_depot(), request()) == expected.utf8_lossy()
}

test "each month's count is the one that a report on that day gives" {
  rows = projection_section(example_depot(), request())
    .lines()[2..]
    .map(line => line.words().list().map(word => Text(word)))
  expect rows.size == 13
  for row in rows {
    day = time.Date.parse(row[0]) else panic("a row starts with its date")
    expect write(example_depot(), Request { ..request(), day, months: 0 })
      .starts_with("On {day} the depot can fully supply {row[1]} household")
  }
}

test "a projection from the 31st keeps to the ends of months" {
  day = time.Date.of(2028, 1, 31) else panic("that's a date")
  text = projection_section(example_depot(), Request { ..request(), day, months: 2 })
  expect text.contains("2028-02-29") and text.contains("2028-03-31")
}

test "a count that may not be the most says so" {
  count = Count { plan: plan.Plan { households: 1, draws: [] }, is_most: false }
  expect headline(request().day, count).lines() == [
    "On 2027-01-08 the depot can fully supply at least 1 household.",
    "The substitutes are too tangled to rule out a higher count.",
  ]
}

test "a name can't send commands to the terminal" {
  files = example_files().map(file => file.replace("Co", "\u{1b}[2J").replace("co", "\u{1b}[2J"))
  expect not write(depot_of(files), request()).contains("\u{1b}")
}

type FileIndex = Int where 0 <= it < 4

// Changes one byte of a file, or cuts the file off there.
test "a damaged file is refused or reported on" (file: FileIndex, position: u16, byte: u8?) {
  set_time_limit(120s)
  var files = example_files()
  at = Int(position) % files[file].size
  if byte is some(new) { files[file][at] = new } else { files[file].truncate(at) }
  _ = write(depot_of(files), request()) catch sheet.Mistake(_) { "" }
}
