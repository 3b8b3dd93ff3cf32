// Finds a plan with any mix of sources, by asking how many households get each mix. It starts
// with each line's own item, and adds only the mixes that the solver's prices say could help. The
// answer is in fractions of households, so it's rounded down, and the last few are packed from
// what's left. If they can't be, the search branches.
import ./fraction { Fraction }
import ./kit { Line, Source }
import ./mix { Budget, Mix, Prices, Queue }
import ./mix_by_halves
import ./mix_one_by_one
import ./plan { Batch, Demand, Filling }
import ./solver { Inequality, Tableau, Unknown }

// For all the mixes of one search. An ordinary depot's take a few hundred tries.
const max_tries = 100_000

// A try by halves is far quicker, and its search seldom has to branch.
const max_tries_by_halves = 2_000_000
const max_branches_by_halves = 32

// How mixes are found. Only trying them one by one can show that there's none.
type Finder = one_by_one | by_halves

// The unknown is how many households get the mix.
data Column { unknown: Int, mix: Mix }

// Where a line's inequalities are among all of them.
data Rules {
  everyone_is_served: Int,     // its mixes serve every household
  gaps_are_filled: Int,        // their gaps come to no more than its loose totals fill
  pieces_are_held: List<Int>,  // their pieces come to no more than the total, for each source
}

// A line's part of the problem. It has an unknown for the total that it takes of each source,
// starting at `first_total`.
data Part { line: Line, first_total: Int, rules: Rules, finder: Finder, columns: List<Column> = [] }

// `size_totals` has a variable for each line and size of piece that another line may want too: how
// many pieces of that size the line takes, from all of its sources.
data Node { tableau: Tableau, parts: List<Part>, size_totals: List<Int> }

type Dealing = dealt(List<Batch>) | stuck(part: Int)

// Of these three ways, only this one can show that there's no plan.
pub fn fill_by_branching(
  lines: [Line],
  stock: [Fraction],
  demand: Demand,
  max_branches: Int,
) -> Filling {
  search(lines, stock, demand, :one_by_one, max_branches, max_tries)
}

// Rounding costs a line no more than one household for each of its counted sources, so this asks
// for that many more. It misses tight plans, but the branching can lose its way where there are
// many.
pub fn fill_by_rounding(lines: [Line], stock: [Fraction], demand: Demand) -> Filling {
  with_room = lines.map(line => {
    Fraction(demand[line.item]).plus(Fraction(line.sources.count(source => source.is_counted)))
  })

  var node = Node(lines, stock, with_room, :one_by_one), budget = Budget { tries: max_tries }
  if not node.make_feasible(stock, edit budget) { return :undecided }
  :dealt(batches) = node.deal(stock, demand, edit budget) else return :undecided
  :filled(batches)
}

// This finds tight plans for lines with many sizes of piece, but can't rule a plan out.
pub fn fill_by_halves(lines: [Line], stock: [Fraction], demand: Demand) -> Filling {
  claim result is not :short

  filling = search(lines, stock, demand, :by_halves, max_branches_by_halves, max_tries_by_halves)
  if filling is :short { :undecided } else { filling }
}

fn search(
  lines: [Line],
  stock: [Fraction],
  demand: Demand,
  finder: Finder,
  max_branches: Int,
  tries: Int,
) -> Filling {
  shared = shared_counted_totals(lines)
  var pending = Deque<Node>(), branches = 0, budget = Budget { tries }
  pending.push_back(Node(lines, stock, lines.map(line => Fraction(demand[line.item])), finder))
  while not budget.is_spent() {
    var node = solver.next_branch(edit pending, branches) else return :short
    if not node.make_feasible(stock, edit budget) { continue }

    stuck = match node.deal(stock, demand, edit budget) {
      :dealt(batches) => return :filled(batches)
      :stuck(part) => node.parts[part]
    }

    if branches == max_branches { break }
    branches += 1

    // The broadest choice comes first. Otherwise the solver dodges each bound, by swapping one can
    // for another of its size, or one mix for others with the same totals.
    unknown = node.tableau.unsettled(node.size_totals)
      else node.tableau.unsettled(shared)
      else node.tableau.unsettled(stuck.columns.map(column => column.unknown))
      else panic("a line whose mixes are whole can be dealt")
    for is_up in [false, true] {
      pending.push_back(Node {
        tableau: node.tableau.branch(unknown, is_up),
        parts: node.parts,
        size_totals: node.size_totals,
      })
    }
  }

  :undecided
}

fn all_sources(lines: [Line]) -> List<Source> { lines.flat_map(line => line.sources) }

fn shared_counted_totals(lines: [Line]) -> List<Int> {
  sources = all_sources(lines)
  List.filled_by(sources.size, at => at).filter(at => {
    sources[at].is_counted and sources.count(other => other.item == sources[at].item) > 1
  })
}

// Groups each line's counted totals by the size of their pieces, and keeps the groups that have one
// that's shared.
fn shared_sizes(lines: [Line]) -> List<List<Int>> {
  var groups = List<List<Int>>(), first_total = 0
  for line in lines {
    counted = List.filled_by(line.sources.size, at => at).filter(at => line.sources[at].is_counted)
    for at in counted {
      alike = counted.filter(other => line.sources[other].rate == line.sources[at].rate)
      if alike[0] == at { groups.push(alike.map(other => first_total + other)) }
    }

    first_total += line.sources.size
  }

  shared = shared_counted_totals(lines)
  groups.filter(alike => alike.any(total => shared.has(total)))
}

// `households` has a number for each line.
fn Node.new(lines: [Line], stock: [Fraction], households: [Fraction], finder: Finder) -> Node {
  sources = all_sources(lines)
  blank = Inequality { weights: sources.map(_ => Fraction(0)), limit: Fraction(0) }
  var unknowns = List<Unknown>(), rules = List<Inequality>(), parts = List<Part>()
  for at, line in lines {
    first_total = unknowns.size
    unknowns.extend(line.sources.map(source => Unknown {
      cost: line.cost(source, Fraction(1).over(source.rate)),
      is_whole: source.is_counted,
    }))

    added = add_rules(edit rules, line, households[at], first_total, blank)
    parts.push(Part { line, first_total, rules: added, finder })
  }

  for item in Set.of(sources.map(source => source.item)) {
    weights = sources.map(source => Fraction(if source.item == item { 1 } else { 0 }))
    rules.push(Inequality { weights, limit: stock[item] })
  }

  // These always hold. They're there for their slack, which is the sum of the totals.
  var size_totals = List<Int>()
  for alike in shared_sizes(lines) {
    size_totals.push(unknowns.size + rules.size)
    rules.push(blank)
    for total in alike { rules[rules.size - 1].weights[total] = Fraction(-1) }
  }

  var node = Node { tableau: Tableau(unknowns, rules), parts, size_totals }
  for at, line in lines { node.add(at, mix.of_own_item(line)) }
  node
}

// Adds a line's inequalities, with weights for its totals. Each mix brings its own, in Node.add.
fn add_rules(
  edit rules: List<Inequality>,
  line: Line,
  households: Fraction,
  first_total: Int,
  blank: Inequality,
) -> Rules {
  var gaps = copy blank, pieces = List.filled(line.sources.size, blank)
  for at, source in line.sources {
    if source.is_counted {
      pieces[at].weights[first_total + at] = Fraction(-1)
    } else {
      gaps.weights[first_total + at] = Fraction(-1).over(source.rate)
    }
  }

  Rules {
    everyone_is_served: add_rule(edit rules, Inequality { ..blank, limit: households.negated() }),
    gaps_are_filled: add_rule(edit rules, gaps),
    pieces_are_held: pieces.map(rule => add_rule(edit rules, rule)),
  }
}

// Returns where it was put.
fn add_rule(edit rules: List<Inequality>, take rule: Inequality) -> Int {
  rules.push(rule)
  rules.size - 1
}

fn Node.add(edit self, part: Int, added: Mix) {
  rules = @parts[part].rules
  var weights = List.filled(@tableau.inequality_count(), Fraction(0))
  weights[rules.everyone_is_served] = Fraction(-1)
  weights[rules.gaps_are_filled] = added.gap
  for source, rule in rules.pieces_are_held { weights[rule] = added.pieces[source] }
  @parts[part].columns.push(Column { unknown: @tableau.add_unknown(weights), mix: added })
}

// Adds mixes until fractions of households could be served. Returns false if no mix is left that
// could help, or if the budget is spent.
fn Node.make_feasible(edit self, stock: [Fraction], edit budget: Budget) -> Bool {
  while not @tableau.make_feasible() {
    prices = @tableau.prices()
    var has_grown = false
    for at in 0..@parts.size {
      @add(at, @parts[at].helpful_mix(prices, stock, edit budget) else continue)
      has_grown = true
    }

    if not has_grown { return false }
  }

  true
}

// Finds a new mix that costs less than serving a household is worth. `prices` has one for each
// inequality.
fn Part.helpful_mix(self, prices: [Fraction], stock: [Fraction], edit budget: Budget) -> Mix? {
  worth = prices[@rules.everyone_is_served]
  if worth.is_zero() { return none }
  own_prices = Prices {
    gap: prices[@rules.gaps_are_filled],
    pieces: @rules.pieces_are_held.map(rule => prices[rule]),
  }

  @find_mix(stock, own_prices, edit budget, worth, @columns.map(column => column.mix))
}

fn Part.find_mix(
  self,
  stock: [Fraction],
  prices: Prices,
  edit budget: Budget,
  to_beat: Fraction? = none,
  known: [Mix] = [],
) -> Mix? {
  match @finder {
    :one_by_one => mix_one_by_one.find(@line, stock, prices, edit budget, to_beat, known)
    :by_halves => mix_by_halves.find(@line, stock, prices, edit budget, to_beat, known)
  }
}

// Each line packs from its own totals, and from any stock that no later line has a claim on.
fn Node.deal(self, stock: [Fraction], demand: Demand, edit budget: Budget) -> Dealing {
  sources = @parts.flat_map(part => part.line.sources)
  totals = List.filled_by(sources.size, at => {
    total = @tableau.value_of(at)
    if sources[at].is_counted { total.floor() } else { total }
  })

  var shelf = copy stock, batches = List<Batch>()
  for at, source in sources { shelf[source.item] = shelf[source.item].minus(totals[at]) }
  for at, part in @parts {
    for index, source in part.line.sources {
      shelf[source.item] = shelf[source.item].plus(totals[part.first_total + index])
    }

    packed =
      part.pack(@tableau, demand[part.line.item], edit shelf, edit budget) else return :stuck(at)
    batches.extend(packed)
  }

  :dealt(batches)
}

fn Part.pack(
  self,
  tableau: Tableau,
  households: Int,
  edit shelf: [Fraction],
  edit budget: Budget,
) -> List<Batch>? {
  var queue = Queue { waiting: households }
  for column in @columns {
    queue.serve(@line, column.mix, tableau.value_of(column.unknown), edit shelf)
  }

  // If everything is priced by what it fills, the cheapest mix is the one with the least surplus.
  by_worth = Prices {
    pieces: @line.sources.map(source => Fraction(1).over(source.rate)),
    gap: Fraction(1),
  }

  while queue.waiting > 0 {
    leanest = try @find_mix(shelf, by_worth, edit budget)
    queue.serve(@line, leanest, Fraction(1), edit shelf)
  }

  queue.served
}
