// Reads back what the program prints, with none of its code for printing or for units.
import ./fraction { Fraction }

pub const ignored_title = "In stock, but neither in the kit nor a substitute: "

// The rows of the table whose title starts with `title`, without its header or any blank cells.
pub fn table_rows(report: Str, title: Str) -> List<List<Text>> {
  section =
    report.split_text("\n\n").first_where(section => section.starts_with(title)) else return []
  section.lines()[2..].filter(line => line.starts_with("  ")).map(line => {
    line.split_text("  ").filter(cell => not cell.is_blank()).map(cell => Text(cell.trim()))
  })
}

// The households that each ranked list is for.
pub fn ranked_goals(report: Str) -> List<Int> {
  table_rows(report, "Purchases that raise")
    .filter(row => row.size == 5)
    .map(row => number_in(row[0]))
}

pub fn number_in(cell: Str) -> Int { cell.to_int() else panic("{cell} isn't a whole number") }

// The exact value of a number such as 1,250.5.
pub fn amount_in(cell: Str) -> Fraction {
  (units, decimals) = cell.replace(",", "").cut('.')
  var amount = Fraction(number_in("{units}{decimals else ""}"))
  for _ in (decimals else "").bytes { amount = amount.over(Fraction(10)) }
  amount
}

// The grams, milliliters or pieces in a unit. It's none for a pack.
pub fn standard_size(unit: Str) -> Fraction? {
  match unit {
    "mg" => Fraction(1, 1000)
    "g" | "ml" | "each" => Fraction(1)
    "kg" | "l" => Fraction(1000)
    "oz" => Fraction(45_359_237, 1_600_000)
    "lb" => Fraction(45_359_237, 100_000)
    "gal" => Fraction(3_785_411_784, 1_000_000)
    else => none
  }
}
