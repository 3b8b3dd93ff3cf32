// How the report and the packing order show their tables and amounts.
import printf
import unicode
import ./allocation { Count }
import ./depot { Depot, Item }
import ./fraction { Fraction }
import ./units { Unit }

pub fn count_text(count: Count) -> Text {
  "{if count.is_most { "" } else { "at least " }}{count.plan.households.with_commas()}"
}

pub fn supply_text(count: Count) -> Text { "{count_text(count)} {noun_for(count.plan.households)}" }

pub fn households_text(households: Int) -> Text {
  "{households.with_commas()} {noun_for(households)}"
}

fn noun_for(households: Int) -> Str {
  if households == 1 { "household" } else { "households" }
}

// Kits are packed by these amounts, and a hundredth of a pallet could be several households' worth.
// So the unit has to be one where rounding hides under a hundredth of a piece, or of the `share`
// that one household gets.
pub fn handout_unit(item: Item, amount: Fraction, share: Fraction) -> Unit {
  tolerance = (if item.unit.measure.is_counted { Fraction(1) } else { share }).over(Fraction(100))
  choices = [item.unit] + units.metric(item.unit.measure)
  choices.first_where(unit => hidden(amount, unit, 2).is_below(tolerance))
    else choices[choices.size - 1]
}

// What's lost of the amount by rounding it down to that many places of the unit.
fn hidden(amount: Fraction, unit: Unit, places: Size) -> Fraction {
  step = last_place(unit, places)
  amount.minus(amount.over(step).floor().times(step))
}

fn last_place(unit: Unit, places: Size) -> Fraction {
  var step = copy unit.size
  for _ in 0..places { step = step.over(Fraction(10)) }
  step
}

// An order's amount is rounded down to that many places of the unit.
pub data Precision { unit: Unit, places: Size }

pub fn Precision.text(self, amount: Fraction) -> Text {
  "{amount.over(@unit.size).rounded_down(@places)} {@unit.name}"
}

pub fn Precision.shows_as_zero(self, amount: Fraction) -> Bool {
  amount.is_below(last_place(@unit, @places))
}

// Packers follow an amount to the letter, so rounding it may hide at most a thousandth of the
// weight or volume that it's `part_of`.
pub fn order_precision(
  item: Item,
  amount: Fraction,
  share: Fraction,
  part_of: Fraction,
) -> Precision {
  var unit = handout_unit(item, amount, share), places: Size = 2
  if not unit.measure.is_counted {
    allowed = part_of.over(Fraction(1000))
    if allowed.is_below(hidden(amount, unit, places)) { places = 3 }
    if allowed.is_below(hidden(amount, unit, places)) {
      unit = units.common(unit.measure)
      places = 2
      while allowed.is_below(hidden(amount, unit, places)) { places += 1 }
    }
  }

  Precision { unit, places }
}

pub fn amount_text(amount: Fraction, unit: Unit) -> Text { amount.over(unit.size).rounded_down(2) }

pub fn cells(texts: [Text]) -> List<Text> { copy texts }

// A section with no rows is left out.
pub fn section(
  title: Str,
  header: [Text],
  alignments: [unicode.Align],
  rows: [List<Text>],
) -> Text {
  if rows.is_empty() { return "" }
  lines = unicode.format_table([cells(header)] + rows, alignments).lines().map(line => "  {line}\n")
  "{title}\n{lines.join("")}"
}

// Joins the sections, and ends with any stock that was ignored, since its name may be misspelled.
pub fn page(sections: [Text], depot: Depot) -> Text {
  text = sections.filter(part => not part.is_empty()).join("\n")
  if depot.unused.is_empty() { return text }
  "{text}\nIn stock, but neither in the kit nor a substitute: {name_list(depot.unused.values())}\n"
}

pub fn name_list(names: [Text]) -> Text { printf.replace_control_chars(names.join(", ")) }
