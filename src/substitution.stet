// What a row of substitutes.csv allows.
import ./fraction { Fraction }
import ./kit { Source }
import ./lots { value_of }
import ./sheet { Row }
import ./units { Packs, Unit }

// `used` of the substitute may stand in for `replaced` of the item. The names are keys, and the
// amounts are in common units.
pub type Substitution {
  pub readonly item: Text,
  pub readonly replaced: Fraction,
  pub readonly substitute: Text,
  pub readonly used: Fraction,
}
  claim @replaced.top() > 0 and @used.top() > 0

pub fn Substitution.new(row: Row, packs: Packs) -> Substitution {
  claim if succeeds {
    result.item == row.key("item")
      and result.replaced.value().equals(
        value_of(row.quantity("quantity")).times(packs.unit(row, "item", "unit").size.value())
      )
  }

  claim if succeeds {
    result.substitute == row.key("substitute")
      and result.used.value().equals(
        value_of(row.quantity("substitute_quantity"))
          .times(packs.unit(row, "substitute", "substitute_unit").size.value())
      )
  }

  Substitution {
    item: row.key("item"),
    replaced: amount(row, "quantity", packs.unit(row, "item", "unit")),
    substitute: row.key("substitute"),
    used: amount(row, "substitute_quantity", packs.unit(row, "substitute", "substitute_unit")),
  }
}

fn amount(row: Row, column: Str, unit: Unit) -> Fraction {
  proved require unit.size.top() > 0
  claim if succeeds {
    result.top() > 0
      and result.value().equals(value_of(row.quantity(column)).times(unit.size.value()))
  }

  row.positive(column).times(unit.size)
}

// How much of the substitute stands in for each common unit of the item.
pub fn Substitution.rate(self) -> Fraction {
  claim result.top() > 0 and result.value().times(@replaced.value()).equals(@used.value())

  @used.over(@replaced)
}

// The source uses just as much, for what it replaces, as the row does.
pub spec fn Substitution.covers(self, source: Source) -> Bool {
  @used.value().equals(source.rate.value().times(@replaced.value()))
}
