// Converts standard units and the depot's own packs to grams, milliliters and pieces.
import ./fraction { Fraction }
import ./kit { Measure }
import ./sheet { Row }

// `size` is how much of the common unit it holds. A pack is one that packs.csv defines.
pub data Unit { name: Text, measure: Measure, size: Fraction, is_pack: Bool = false }

// These are the legal definitions, so no conversion is rounded. Tons and quintals are left to
// packs.csv, since they differ from one donor's country to the next.
table Standard | names: Str         | measure: Measure | billionths: Int {
  milligram    | "mg"               | :weight          | 1_000_000
  gram         | "g"                | :weight          | 1_000_000_000
  kilogram     | "kg,kilo"          | :weight          | 1_000_000_000_000
  ounce        | "oz,onza"          | :weight          | 28_349_523_125
  pound        | "lb,lbs,libra"     | :weight          | 453_592_370_000
  milliliter   | "ml"               | :volume          | 1_000_000_000
  liter        | "l,litre,litro"    | :volume          | 1_000_000_000_000
  gallon       | "gal,galón,galon"  | :volume          | 3_785_411_784_000
  piece        | "each,unit,unidad" | :count           | 1_000_000_000
  dozen        | "docena"           | :count           | 12_000_000_000
}

fn standard(key: Str) -> Standard? {
  Standard.all.first_where(unit => unit.name == key or unit.names.split(',').has(key))
}

fn Standard.size(self) -> Fraction { Fraction(@billionths, 1_000_000_000) }

fn Standard.as_unit(self) -> Unit {
  Unit { name: @names.cut(',').0, measure: @measure, size: @size() }
}

// The units to fall back on when a pack is too large to show an amount in, from largest to
// smallest.
pub fn metric(measure: Measure) -> List<Unit> {
  units: List<Standard> = match measure {
    :weight => [:kilogram, :gram, :milligram]
    :volume => [:liter, :milliliter]
    :count => [:piece]
  }

  units.map(unit => unit.as_unit())
}

// The unit that every amount of that measure is kept in.
pub fn common(measure: Measure) -> Unit {
  unit: Standard = match measure {
    :weight => :gram
    :volume => :milliliter
    :count => :piece
  }

  unit.as_unit()
}

// The units that an opened pack may be saved in, in the order that they're tried.
pub fn for_opened(measure: Measure) -> List<Unit> {
  units: List<Standard> = match measure {
    :weight => [:gram, :ounce, :milligram]
    :volume => [:milliliter, :gallon]
    :count => [:piece]
  }

  units.map(unit => unit.as_unit())
}

// The rows of packs.csv, by the keys of their item and pack.
pub type Packs { rows: Map<(Text, Text), Row> }

// An empty text has no packs.
pub fn Packs.new(text: Str) -> Packs {
  var packs = Packs { rows: Map() }
  if text.is_blank() { return packs }
  for row in sheet.rows("packs.csv", text, ["item", "pack", "quantity", "unit"]) {
    key = (row.key("item"), row.key("pack"))
    if standard(key.1) is not none {
      fail row.mistake("\"{row.cell("pack")}\" is a standard unit, so a pack can't have that name")
    }

    if packs.rows.get(key) is some(earlier) {
      fail row.mistake("this pack is already on line {earlier.line}")
    }

    packs.rows[key] = row
  }

  for _, row in packs.rows { _ = packs.unit(row, "item", "pack") }
  packs
}

// Reads the unit that a row gives for an item. A pack may hold other packs of the same item.
pub fn Packs.unit(self, row: Row, item_column: Str, unit_column: Str) -> Unit {
  claim if succeeds { result.size.top() > 0 }

  item = row.key(item_column)
  var key = row.key(unit_column), size = Fraction(1), opened = Set<Text>()
  var place = copy row, column = unit_column
  while @rows.get((item, key)) is some(pack) {
    if not opened.add(key) { fail pack.mistake("this pack contains itself") }
    size = size.times(pack.positive("quantity"))
    key = pack.key("unit")
    place = pack
    column = "unit"
  }

  base = standard(key) else fail place.mistake(
    "\"{place.cell(column)}\" is neither a standard unit nor a pack of {row.cell(item_column)} in packs.csv"
  )
  Unit {
    name: row.cell(unit_column),
    measure: base.measure,
    size: size.times(base.size()),
    is_pack: not opened.is_empty(),
  }
}
