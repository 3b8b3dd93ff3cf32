// Writes a sample depot out as a coordinator would: in lots, packs and assorted units. What the
// report should say is worked out here in portions, with none of the program's code.
import ./model { Kind, Sample }
import ./rows { Rows }

pub const item_names: List<Text> = ["Ash", "Birch", "Cedar", "Elm"]

pub fn item_called(name: Str) -> Int {
  item_names.find(name) else panic("no item is called {name}")
}

// A bag is one portion, and the size of a case differs from item to item.
pub type UnitChoice = first | second | third | bag | case

pub table CaseSize | bags: Int {
  single           | 1
  pair             | 2
  four             | 4
}

// `per_portion` is in millionths of the unit.
pub data Unit { name: Text, per_portion: Int }

// A portion is a piece, 200 lb or 1,000 gal here, since those can be written exactly in each unit.
table standard_unit(kind: Kind, choice: UnitChoice) -> (Str, Int) {
  :can    | :first  => ("each", 1_000_000)
  :can    | :second => ("unit", 1_000_000)
  :can    | _       => ("Unidad", 1_000_000)
  :grain  | :first  => ("lb", 200_000_000)
  :grain  | :second => ("kg", 90_718_474)
  :grain  | _       => ("oz", 3_200_000_000)
  :liquid | :first  => ("gal", 1_000_000_000)
  :liquid | :second => ("L", 3_785_411_784)
  :liquid | _       => ("ml", 3_785_411_784_000)
}

// With 30 days to spare, a lot counts on this many of the days in `report_days`.
pub const report_days: List<Text> = ["2027-01-08", "2027-02-08", "2027-03-08"]

pub table Expiry | cell: Str    | months_good: Int {
  not_ever       | "never"      | 3
  far_off        | "9999-12-31" | 3
  in_april       | "2027-04"    | 2
  just_in_time   | "2027-02-07" | 1
  a_day_short    | "2027-02-06" | 0
  long_past      | "2019-06"    | 0
}

pub type Few = Int where 0 <= it <= 2

// The portions that are reserved and damaged come on top of the sample's own.
pub data LotRow { unit: UnitChoice, reserved: Few, damaged: Few, expiry: Expiry }
pub data KitRow { unit: UnitChoice, is_bought_by_case: Bool }
pub data SubstituteRow { unit: UnitChoice, substitute_unit: UnitChoice }

pub data Paperwork {
  sample: Sample,
  case_sizes: [CaseSize; 4],
  kit: [KitRow; 3],
  substitutes: [[SubstituteRow; 4]; 3],
  lots: [[LotRow; 2]; 4],
}

pub fn Paperwork.unit(self, item: Int, choice: UnitChoice) -> Unit {
  if choice == :bag { return Unit { name: "bag", per_portion: 1_000_000 } }
  if choice == :case {
    return Unit { name: "case", per_portion: 1_000_000 / @case_sizes[item].bags }
  }

  (name, per_portion) = standard_unit(@sample.kinds[item], choice)
  Unit { name, per_portion }
}

// The unit that the report should use. It's none for an item that no line can use.
pub fn Paperwork.report_unit(self, item: Int) -> Unit? {
  if item < 3 { return @unit(item, @kit[item].unit) }
  line = try [0, 1, 2].first_where(line => @sample.ratios[line][item] is not none)
  @unit(item, @substitutes[line][item].substitute_unit)
}

pub fn unit_of(papers: Paperwork, item: Int) -> Unit {
  papers.report_unit(item) else panic("the item is used")
}

// The unit that's shown in place of a pack that's too large.
pub fn Paperwork.metric_unit(self, item: Int) -> Unit {
  unit = @unit(item, if @sample.is_counted(item) { :first } else { :second })
  Unit { ..unit, name: unit.name.lower_ascii() }
}

// An amount is in its item's unit, unless that's a pack and too large to show it in.
pub fn handout_unit(papers: Paperwork, item: Int, name: Str) -> Unit {
  usual = unit_of(papers, item)
  if name == usual.name { return usual }
  expect usual.name is "bag" | "case" and name == papers.metric_unit(item).name
  papers.metric_unit(item)
}

// An order falls back on the gram or the milliliter, whichever `name` the item's kind calls for.
pub fn Paperwork.common_unit(self, item: Int, name: Str) -> Unit {
  metric = @metric_unit(item)
  expect (metric.name[..], name) is ("kg", "g") | ("l", "ml")
  Unit { name, per_portion: metric.per_portion * 1000 }
}

pub fn Paperwork.buying_unit(self, item: Int) -> Text {
  if @kit[item].is_bought_by_case { "case" } else { "bag" }
}

// The portions in each line's buying unit.
pub fn Paperwork.pack_sizes(self) -> List<Int> {
  List.filled_by(3, item => if @kit[item].is_bought_by_case { @case_sizes[item].bags } else { 1 })
}

// The portions of a lot that are neither reserved nor damaged.
pub fn Paperwork.free(self, item: Int, lot: Int) -> Int { (@sample.portions[item] + lot) / 2 }

// The portions of each item that count on one of the report's days.
pub fn Paperwork.held(self, month: Int) -> List<Int> {
  List.filled_by(4, item => {
    [0, 1].filter(lot => month < @lots[item][lot].expiry.months_good).sum(lot => @free(item, lot))
  })
}

fn Unit.cell(self, portions: Int) -> Text {
  millionths = portions * @per_portion
  "{millionths / 1_000_000}.{(millionths % 1_000_000).zero_pad(6)}"
}

fn Unit.cells(self, portions: Int) -> Text { "{@cell(portions)},{@name}" }

pub fn Paperwork.rows(self) -> Rows {
  Rows {
    kit: @kit_rows(),
    stock: @stock_rows(),
    packs: @packs_rows(),
    substitutes: @substitutes_rows(),
    has_buy_in: true,
  }
}

fn Paperwork.kit_rows(self) -> List<Text> {
  var rows = List<Text>()
  for item, row in @kit {
    unit = @unit(item, row.unit)
    buy_in = if unit.name == @buying_unit(item) { "" } else { @buying_unit(item) }
    rows.push("{item_names[item]},{unit.cells(@sample.needs[item])},{buy_in}")
  }

  rows
}

fn Paperwork.packs_rows(self) -> List<Text> {
  var rows = List<Text>()
  for item, name in item_names {
    rows.push("{name},case,{@case_sizes[item].bags},bag")
    rows.push("{name},bag,{@unit(item, :second).cells(1)}")
  }

  rows
}

fn Paperwork.substitutes_rows(self) -> List<Text> {
  var rows = List<Text>()
  for line in 0..3 {
    for item, row in @substitutes[line] {
      if item == line { continue }
      ratio = @sample.ratios[line][item] else continue
      replaced = @unit(line, row.unit).cells(ratio.replaces)
      used = @unit(item, row.substitute_unit).cells(ratio.uses)
      rows.push("{item_names[line]},{replaced},{item_names[item]},{used}")
    }
  }

  rows
}

fn Paperwork.stock_rows(self) -> List<Text> {
  var rows = List<Text>()
  for lot in 0..2 {
    for item in reverse 0..4 {
      row = @lots[item][lot]
      unit = @unit(item, row.unit)
      quantity = unit.cells(@free(item, lot) + row.reserved + row.damaged)
      set_apart = "{unit.cell(row.reserved)},{unit.cell(row.damaged)}"
      rows.push("{lot},{item_names[item]},{quantity},{row.expiry.cell},{set_apart}")
    }
  }

  rows
}
