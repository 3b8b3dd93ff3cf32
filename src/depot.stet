// Reads a depot's files into one value, with every amount in its item's common unit.
import time
import unicode
import ./fraction { Fraction }
import ./kit { ItemId, Line, Source }
import ./lots { Days, Lot, Quantity }
import ./rational { Rational, whole }
import ./sheet { Row }
import ./substitution { Substitution }
import ./units { Packs, Unit }

// The text of each file. A depot with no packs or no substitutes leaves that one empty.
pub data Files { kit: Text, stock: Text, packs: Text = "", substitutes: Text = "" }

// A kit item or a substitute. It's reported in `unit`, which is the one it was first named with.
pub data Item { name: Text, unit: Unit }

// A row of stock.csv, which starts on that `line`. `name` is the lot's.
pub data Holding { item: ItemId, name: Text, line: Int, lot: Lot, unit: Unit }

pub type Depot {
  pub readonly items: List<Item> = [],
  pub readonly lines: List<Line> = [],
  pub readonly buying_units: List<Unit> = [],    // for each line
  pub readonly unused: Map<Text, Text> = Map(),  // names in stock.csv that no line can use, by key
  pub readonly holdings: List<Holding> = [],
  ids: Map<Text, ItemId> = Map(),
  substitutions: List<Substitution> = [],  // one for each row of substitutes.csv
}
  // No two names are the same item.
  claim every _, id in @ids { id < @items.size }
  claim every key, id in @ids {
    every other_key, other_id in @ids { id != other_id or key == other_key }
  }

  // The kit's items come first, and no two lines have the same one.
  claim every id, line in @lines { line.item == id }

  // An item is drawn in whole pieces if it's counted, whichever line it fills.
  claim every line in @lines {
    every source in line.sources {
      source.item < @items.size and source.is_counted == @items[source.item].unit.measure.is_counted
    }
  }

  // A substitute counts only in the direction and ratio of a row.
  claim every line in @lines {
    every at in 1..line.sources.size {
      any allowed in @substitutions { allows(allowed, @ids, line.item, line.sources[at]) }
    }
  }

spec fn allows(
  allowed: Substitution,
  ids: Map<Text, ItemId>,
  line: ItemId,
  source: Source,
) -> Bool {
  ids.get(allowed.item) == line
    and ids.get(allowed.substitute) == source.item
    and allowed.covers(source)
}

pub fn Depot.new(files: Files) -> Depot {
  // Each substitution is what a row of substitutes.csv says.
  claim if succeeds {
    listed = substitute_rows(files.substitutes)
    sizes = Packs(files.packs)
    result.substitutions.size == listed.size and every at, row in listed {
      Substitution(row, sizes) returns said and said == result.substitutions[at]
    }
  }

  packs = Packs(files.packs)
  var depot = Depot {}
  depot.read_kit(files.kit, packs)
  rows = substitute_rows(files.substitutes)
  for at, row in rows {
    invariant depot.substitutions.size == at

    // Each row so far has added its own substitution.
    invariant every done in 0..at {
      Substitution(rows[done], packs) returns said and said == depot.substitutions[done]
    }

    depot.read_substitute(row, packs)
  }

  depot.read_stock(files.stock, packs)
  depot
}

pub data NotASubstitute { name: Text }

pub fn Depot.substitute_called(self, name: Str) -> ItemId {
  // It's found just if some line allows it, and then a row of substitutes.csv names it.
  claim succeeds == any line in @lines {
    any at in 1..line.sources.size { @ids.get(unicode.name_key(name)) == line.sources[at].item }
  }

  claim if succeeds {
    @ids.get(unicode.name_key(name)) == result
      and any allowed in @substitutions { allowed.substitute == unicode.name_key(name) }
  }

  item = @ids.get(unicode.name_key(name)) else fail NotASubstitute { name }
  if @lines.all(line => line.substitute(item) is none) { fail NotASubstitute { name } }
  item
}

// Whether `stock` has, for each item, just the good parts of that item's lots.
pub spec fn Depot.is_good_stock(self, stock: [Fraction], day: time.Date, min_days: Days) -> Bool {
  stock.size == @items.size and every item, amount in stock {
    amount.value().equals(good_total(@holdings, item, day, min_days))
  }
}

spec fn good_total(holdings: [Holding], item: Int, day: time.Date, min_days: Days) -> Rational {
  last = holdings.last() else return whole(0)
  before = good_total(holdings[..holdings.size - 1], item, day, min_days)
  if last.item == item { before.plus(last.good_amount(day, min_days)) } else { before }
}

pub spec fn Holding.good_amount(self, day: time.Date, min_days: Days) -> Rational {
  lots.value_of(@lot.good_part(day, min_days)).times(@unit.size.value())
}

// Converts part of the lot to its item's common unit.
pub fn Holding.amount(self, part: Quantity) -> Fraction {
  claim result.value().equals(lots.value_of(part).times(@unit.size.value()))

  sheet.exactly(part).times(@unit.size)
}

pub fn Holding.usable(self, day: time.Date, min_days: Days) -> Fraction {
  claim result.value().equals(@good_amount(day, min_days))

  @amount(@lot.breakdown(day, min_days).usable)
}

// The usable amount of each item on that day.
pub fn Depot.usable(self, day: time.Date, min_days: Days) -> List<Fraction> {
  claim @is_good_stock(result, day, min_days)

  var stock = List.filled(@items.size, Fraction(0))
  for at, holding in @holdings {
    invariant every item, amount in stock {
      amount.value().equals(good_total(@holdings[..at], item, day, min_days))
    }

    more = holding.usable(day, min_days)
    total = stock[holding.item].plus(more)
    proof rational.total_stays_right(
      stock[holding.item].value(),
      more.value(),
      total.value(),
      good_total(@holdings[..at], holding.item, day, min_days),
      holding.good_amount(day, min_days),
    )
    stock[holding.item] = total
  }

  stock
}

// Adds up one part of every lot, for each item. This is only for showing what doesn't count.
pub fn Depot.totals(
  self,
  day: time.Date,
  min_days: Days,
  part: fn(lots.Breakdown) -> Quantity,
) -> List<Fraction> {
  var totals = List.filled(@items.size, Fraction(0))
  for holding in @holdings {
    amount = holding.amount(part(holding.lot.breakdown(day, min_days)))
    totals[holding.item] = totals[holding.item].plus(amount)
  }

  totals
}

fn Depot.read_kit(edit self, text: Str, packs: Packs) {
  proved require @items.size == @lines.size
  claim @substitutions == old @substitutions

  for row in sheet.rows("kit.csv", text, ["item", "quantity", "unit"]) {
    invariant @items.size == @lines.size

    if @ids.has(row.key("item")) { fail row.mistake("{row.cell("item")} is already in the kit") }
    (item, unit) = @item_and_unit(row, "item", "unit", packs)
    need = row.positive("quantity").times(unit.size)
    check_whole_pieces(row, "quantity", need, unit)
    @lines.push(Line(item, unit.measure, need))

    buying_column = if row.cell("buy_in").is_empty() { "unit" } else { "buy_in" }
    (_, buying_unit) = @item_and_unit(row, "item", buying_column, packs)
    @buying_units.push(buying_unit)
  }

  if @lines.is_empty() {
    fail sheet.Mistake { file: "kit.csv", line: 1, message: "the kit has no items" }
  }
}

fn substitute_rows(text: Str) -> List<Row> {
  if text.is_blank() { return [] }
  columns = ["item", "quantity", "unit", "substitute", "substitute_quantity", "substitute_unit"]
  sheet.rows("substitutes.csv", text, columns)
}

fn Depot.read_substitute(edit self, row: Row, packs: Packs) {
  claim if succeeds {
    @substitutions == old @substitutions + [Substitution(row, packs)]
  }

  (item, _) = @item_and_unit(row, "item", "unit", packs)
  if item >= @lines.size { fail row.mistake("{row.cell("item")} isn't in the kit") }

  (substitute, unit) = @item_and_unit(row, "substitute", "substitute_unit", packs)
  if @lines[item].sources.any(source => source.item == substitute) {
    fail row.mistake("{row.cell("substitute")} already counts as {row.cell("item")}")
  }

  allowed = Substitution(row, packs)
  rate = allowed.rate()
  @substitutions.push(allowed)
  @lines[item].allow(substitute, unit.measure, rate)

  spec added = @lines[item].sources[@lines[item].sources.size - 1]
  spec newest = @substitutions[@substitutions.size - 1]
  prove allows(newest, @ids, item, added)
}

fn Depot.read_stock(edit self, text: Str, packs: Packs) {
  claim @substitutions == old @substitutions

  // Every column is required, since a misspelled "reserved" would make that stock count.
  columns = ["lot", "item", "quantity", "unit", "expires", "reserved", "damaged"]
  var first_lines = Map<(Text, ItemId), Int>()
  for row in sheet.rows("stock.csv", text, columns) {
    if not @ids.has(row.key("item")) {
      _ = @unused.get_or_insert(row.key("item"), row.cell("item"))
      continue
    }

    (item, unit) = @item_and_unit(row, "item", "unit", packs)
    first_line = first_lines.get_or_insert((row.key("lot"), item), row.line)
    if first_line != row.line {
      fail row.mistake(
        "lot {row.cell("lot")} of {row.cell("item")} is already on line {first_line}"
      )
    }

    lot = read_lot(row, unit)
    @holdings.push(Holding { item, name: row.cell("lot"), line: row.line, lot, unit })
  }
}

// Adds the item if it's new. Nothing converts between weight, volume and pieces.
fn Depot.item_and_unit(
  edit self,
  row: Row,
  item_column: Str,
  unit_column: Str,
  packs: Packs,
) -> (ItemId, Unit) {
  claim if succeeds {
    @ids.get(row.key(item_column)) == result.0 and @items[result.0].unit.measure == result.1.measure
  }

  claim if succeeds {
    if (old @ids).has(row.key(item_column)) {
      @items.size == old @items.size
    } else {
      result.0 == old @items.size and @items.size == old @items.size + 1
    }
  }

  claim every key, id in old @ids { @ids.get(key) == id }
  claim @lines == old @lines and @substitutions == old @substitutions

  unit = packs.unit(row, item_column, unit_column)
  id = @ids.get_or_insert(row.key(item_column), @items.size)
  if id == @items.size { @items.push(Item { name: row.cell(item_column), unit }) }

  item = @items[id]
  if item.unit.measure != unit.measure {
    fail row.mistake(
      "{item.name} is {item.unit.measure.verb}, so it can't be given in \"{unit.name}\""
    )
  }

  (id, unit)
}

fn read_lot(row: Row, unit: Unit) -> Lot {
  // A lot never expires just where its row says so.
  claim if succeeds {
    (result.expires is none) == row.cell("expires").equals_no_case_ascii("never")
  }

  quantity = read_pieces(row, "quantity", unit)
  Lot {
    quantity,
    reserved: read_part(row, "reserved", quantity, unit),
    damaged: read_part(row, "damaged", quantity, unit),
    expires: read_expiry(row),
  }
}

fn read_part(row: Row, column: Str, all: Quantity, unit: Unit) -> Quantity {
  cell = row.cell(column)
  if cell.is_empty() { return 0 }
  if cell.equals_no_case_ascii("all") { return all }
  part = read_pieces(row, column, unit)
  if part > all { fail row.mistake("{column} is more than the lot's quantity") }
  part
}

fn read_pieces(row: Row, column: Str, unit: Unit) -> Quantity {
  quantity = row.quantity(column)
  check_whole_pieces(row, column, sheet.exactly(quantity).times(unit.size), unit)
  quantity
}

fn check_whole_pieces(row: Row, column: Str, amount: Fraction, unit: Unit) {
  if unit.measure.is_counted and not amount.is_whole() {
    fail row.mistake("{column} doesn't come to a whole number of pieces")
  }
}

// A label that gives only a month is taken at its first day, which is the safe reading.
fn read_expiry(row: Row) -> time.Date? {
  cell = row.cell("expires")
  if cell.is_empty() {
    fail row.mistake("expires is blank, so give a date or write never")
  }

  if cell.equals_no_case_ascii("never") { return none }
  if time.Date.parse(cell) is some(date) { return date }
  month = time.YearMonth.parse(cell)
    else fail row.mistake("expires is \"{cell}\", but must be like 2027-03-31, 2027-03 or never")
  month.first_day()
}
