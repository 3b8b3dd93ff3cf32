// Chooses the mixes for an order, so that what's left still supplies the rest of the count. It
// starts from the count's plan, and moves households from that into the order.
import ./allocation
import ./fraction { Fraction }
import ./kit { Line }
import ./plan { Batch, Demand, Plan, same_demand, total_taken }

// `packed` has a batch for each different mix of each line, in the order that they're listed in.
// `left` has the usable amount of each item afterwards, from which `rest` can be packed.
pub data Order { packed: Plan, left: List<Fraction>, rest: Plan }

// The order's kits are whole, and so are the rest, which have only the stock that the order leaves.
pub spec fn Order.keeps_the_rules(self, lines: [Line], stock: [Fraction]) -> Bool {
  @packed.keeps_the_rules(lines, stock)
    and leaves(@packed, stock, @left)
    and @rest.keeps_the_rules(lines, @left)
}

spec fn leaves(packed: Plan, stock: [Fraction], left: [Fraction]) -> Bool {
  left.size == stock.size and every item, amount in left {
    amount.value().plus(total_taken(packed.batches, item)).equals(stock[item].value())
  }
}

// `counted` is a plan that `stock` can supply.
pub fn choose(
  lines: [Line],
  stock: [Fraction],
  counted: Plan,
  households: Int,
  max_branches: Int = allocation.default_max_branches,
) -> Order {
  require 1 <= households <= counted.households
  claim result.keeps_the_rules(lines, stock)
  claim result.packed.households == households
  claim result.rest.households == counted.households - households

  var chosen = List<Batch>()
  var rest = Plan { households: counted.households - households, batches: [] }
  for group in allocation.groups(lines) {
    split = split_group(group, stock, counted, households, max_branches)
    chosen.extend(split.packed)
    rest.batches.extend(split.rest)
  }

  packed = Plan { households, batches: lines.flat_map(line => listed(line, chosen)) }
  left = stock_after(packed, stock)
  if not packed.is_sound(lines, stock) or not rest.is_sound(lines, left) {
    panic("the order and the rest are sound")
  }

  Order { packed, left, rest }
}

fn stock_after(packed: Plan, stock: [Fraction]) -> List<Fraction> {
  claim leaves(packed, stock, result)

  List.filled_by(stock.size, item => stock[item].minus(packed.taken(item)))
}

// The line's different mixes. The one with most of its own item comes first, and each substitute in
// turn settles a tie.
fn listed(line: Line, batches: [Batch]) -> List<Batch> {
  var sorted = batches.filter(batch => batch.line == line.item and batch.households > 0)
  sorted.sort_with((a, b) => comes_first(a.amounts(line), b.amounts(line)))

  var mixes = List<Batch>()
  for batch in sorted {
    if mixes.last()?.portions == batch.portions {
      mixes[mixes.size - 1].households += batch.households
    } else {
      mixes.push(batch)
    }
  }

  mixes
}

fn comes_first(amounts: [Fraction], others: [Fraction]) -> Bool {
  for at, amount in amounts {
    if amount != others[at] { return others[at].is_below(amount) }
  }

  false
}

// An order that's being chosen, for lines that share stock. At every step, the `rest` of the count
// can be packed from what's on the `shelf`.
type Split {
  lines: List<Line>,
  waiting: Demand,  // kits of the order that have no mix yet
  staying: Int,     // households of the count that aren't in the order
  packed: List<Batch> = [],
  shelf: List<Fraction>,
  rest: List<Batch>,
}

fn split_group(
  lines: [Line],
  stock: [Fraction],
  counted: Plan,
  households: Int,
  max_branches: Int,
) -> Split {
  var split = Split {
    lines,
    waiting: same_demand(lines, households),
    staying: counted.households - households,
    shelf: stock,
    rest: lines.flat_map(line => listed(line, counted.batches)),
  }

  own = lines.map(line => Batch.of_own_item(line, households))
  if split.try_to_pack(own, max_branches) { return split }
  for line in lines { split.take_from_rest(line) }
  split
}

fn Split.pack(edit self, batch: Batch) {
  for portion in batch.portions {
    edit held = @shelf[portion.source.item]
    held = held.minus(portion.amount.times(Fraction(batch.households)))
  }

  @waiting[batch.line] -= batch.households
  @packed.push(batch)
}

// Packs these batches only if a new plan is found for the rest.
fn Split.try_to_pack(edit self, batches: [Batch], max_branches: Int) -> Bool {
  var after = copy self
  for batch in batches { after.pack(batch) }
  if after.shelf.any(held => held.is_negative()) { return false }

  demand = Map.of(@lines, line => (line.item, after.waiting[line.item] + @staying))
  :filled(rest) = allocation.meet(@lines, after.shelf, demand, max_branches) else return false
  after.rest = @lines.flat_map(line => listed(line, rest))
  self = after
  true
}

// Gives the line's waiting kits the first of the mixes that the rest would have had.
fn Split.take_from_rest(edit self, line: Line) {
  for at in 0..@rest.size {
    if @rest[at].line != line.item { continue }
    households = min(@rest[at].households, @waiting[line.item])
    @rest[at].households -= households
    @pack(Batch { ..@rest[at], households })
  }
}
