// Finds a plan for lines that have few enough mixes to list them all. With every mix in view, the
// solver can use cuts, which it can't while mixes are still being added.
import ./fraction { Fraction }
import ./kit { ItemId, Line, Source }
import ./mix { Mix, Queue }
import ./mix_one_by_one
import ./plan { Batch, Demand, Filling }
import ./solver { Inequality, Unknown }

// For all the lines together. README.md gives this limit.
const max_mixes = 500

// An unknown is how many households get a mix, or how much of a loose source goes into the gaps.
type Use = mixed(Mix) | poured(Source)
data Column { line: Line, use: Use }

pub fn fill(lines: [Line], stock: [Fraction], demand: Demand) -> Filling {
  var columns = List<Column>(), room = max_mixes
  for line in lines {
    mixes = mix_one_by_one.all(line, stock, room) else return :undecided
    room -= mixes.size
    for listed in mixes { columns.push(Column { line, use: :mixed(listed) }) }
    for source in line.sources {
      if not source.is_counted { columns.push(Column { line, use: :poured(source) }) }
    }
  }

  items = Set.of(lines.flat_map(line => line.sources.map(source => source.item)))
  inequalities = lines.map(line => everyone_is_served(line, demand[line.item], columns))
    + lines.map(line => gaps_are_filled(line, columns))
    + items.map(item => Inequality {
      weights: columns.map(column => column.takes(item)),
      limit: stock[item],
    })

  unknowns =
    columns.map(column => Unknown { cost: column.cost(), is_whole: column.use is :mixed(_) })
  match solver.solve_by_cutting(unknowns, inequalities) {
    :solved(values) =>
      :filled(lines.flat_map(line => deal(line, demand[line.item], columns, values, stock)))
    :impossible => :short
    :undecided => :undecided
  }
}

// How much of the item each unit of the unknown takes.
fn Column.takes(self, item: ItemId) -> Fraction {
  match @use {
    :mixed(chosen) =>
      chosen.pieces[@line.sources.find_where(source => source.item == item) else return Fraction(0)]
    :poured(source) => Fraction(if source.item == item { 1 } else { 0 })
  }
}

fn Column.cost(self) -> Fraction {
  fraction.total(@line.sources.map(source => {
    @line.cost(source, @takes(source.item).over(source.rate))
  }))
}

fn everyone_is_served(line: Line, households: Int, columns: [Column]) -> Inequality {
  weights = columns.map(column => {
    Fraction(if column.line.item == line.item and column.use is :mixed(_) { -1 } else { 0 })
  })

  Inequality { weights, limit: Fraction(-households) }
}

fn gaps_are_filled(line: Line, columns: [Column]) -> Inequality {
  weights = columns.map(column => match column.use {
    _ if column.line.item != line.item => Fraction(0)
    :mixed(chosen) => chosen.gap
    :poured(source) => Fraction(-1).over(source.rate)
  })

  Inequality { weights, limit: Fraction(0) }
}

// `values` has one for each column.
fn deal(
  line: Line,
  households: Int,
  columns: [Column],
  values: [Fraction],
  stock: [Fraction],
) -> List<Batch> {
  // The line pours only from its own share of loose goods.
  var shelf = copy stock, queue = Queue { waiting: households }
  for at, column in columns {
    if column.line.item == line.item and column.use is :poured(source) {
      shelf[source.item] = values[at]
    }
  }

  for at, column in columns {
    if column.line.item == line.item and column.use is :mixed(chosen) {
      queue.serve(line, chosen, values[at], edit shelf)
    }
  }

  queue.served
}
