// Splits the count between an order and the rest. It chooses the order's mixes so that what's left
// still supplies the rest, by starting from the count's plan and moving households out of it.
import ./fraction { Fraction }
import ./kit { ItemId, Line, Source }
import ./mix
import ./plan { Batch, Demand, Plan, same_demand, total_taken }
import ./planner { Effort, full_effort }
import ./rational

// Leaning takes many searches, and one that gives up only costs the order a few more substitutes.
const branches_to_lean = 32

// `packed` has a batch for each different mix of each line, in the order that they're listed in.
// `left` has the usable amount of each item afterwards, from which `rest` can be packed.
pub data Split { packed: Plan, left: List<Fraction>, rest: Plan }

// The order's kits are whole, and so are the rest, which have only the stock that the order leaves.
pub spec fn Split.keeps_the_rules(self, lines: [Line], stock: [Fraction]) -> Bool {
  @packed.keeps_the_rules(lines, stock)
    and leaves(@packed, stock, @left)
    and @rest.keeps_the_rules(lines, @left)
}

spec fn leaves(packed: Plan, stock: [Fraction], left: [Fraction]) -> Bool {
  left.size == stock.size and every item, amount in left {
    amount.value().plus(total_taken(packed.batches, item)).equals(stock[item].value())
  }
}

// `counted` is a plan that `stock` can supply. A `preferred` substitute fills as many kits by
// itself as the rest of the count allows.
pub fn choose(
  lines: [Line],
  stock: [Fraction],
  counted: Plan,
  households: Int,
  effort: Effort = full_effort,
  preferred: ItemId? = none,
) -> Split {
  require 1 <= households <= counted.households
  claim result.keeps_the_rules(lines, stock)
  claim result.packed.households == households
  claim result.rest.households == counted.households - households

  var chosen = List<Batch>()
  var rest = Plan { households: counted.households - households, batches: [] }
  for group in planner.groups(lines) {
    draft = draft_group(group, stock, counted, households, effort, preferred)
    chosen.extend(draft.settled + draft.packed)
    rest.batches.extend(draft.rest)
  }

  packed = Plan { households, batches: lines.flat_map(line => listed(line, chosen)) }
  checked(lines, stock, packed, rest)
}

// How many kits have just that substitute, for each line that it stands in for.
pub fn Split.kits_of(self, item: ItemId, lines: [Line]) -> List<Int> {
  alone = @packed.batches.filter(batch => batch.has_only(item))
  lines.filter(line => line.substitute(item) is not none).map(line => {
    alone.filter(batch => batch.line == line.item).sum(batch => batch.households)
  })
}

pub fn checked(lines: [Line], stock: [Fraction], packed: Plan, rest: Plan) -> Split {
  claim result.keeps_the_rules(lines, stock) and result.packed == packed and result.rest == rest

  left = stock_after(packed, stock)
  if not packed.is_sound(lines, stock) or not rest.is_sound(lines, left) {
    panic("the order and the rest are sound")
  }

  Split { packed, left, rest }
}

fn stock_after(packed: Plan, stock: [Fraction]) -> List<Fraction> {
  claim leaves(packed, stock, result)

  var left = List<Fraction>()
  for item, held in stock {
    taken = packed.taken(item)
    remaining = held.minus(taken)
    proof rational.parts_stay_whole(
      remaining.value(),
      taken.value(),
      held.value(),
      total_taken(packed.batches, item),
      held.value(),
    )
    left.push(remaining)
  }

  left
}

// The line's different mixes. The one with most of its own item comes first, and each substitute in
// turn settles a tie.
fn listed(line: Line, batches: [Batch]) -> List<Batch> {
  var sorted = batches.filter(batch => batch.line == line.item and batch.households > 0)
  sorted.sort_with((a, b) => comes_first(a.amounts(line), b.amounts(line)))

  var mixes = List<Batch>()
  for batch in sorted {
    if mixes.last()?.portions == batch.portions {
      mixes[mixes.size - 1].households += batch.households
    } else {
      mixes.push(batch)
    }
  }

  mixes
}

fn comes_first(amounts: [Fraction], others: [Fraction]) -> Bool {
  for at, amount in amounts {
    if amount != others[at] { return others[at].is_below(amount) }
  }

  false
}

// An order that's being chosen, for lines that share stock. At every step, the `rest` of the count
// can be packed from what's on the `shelf`.
type Draft {
  lines: List<Line>,
  waiting: Demand,            // kits of the order that have no mix yet
  staying: Int,               // households of the count that aren't in the order
  settled: List<Batch> = [],  // kits of the preferred substitute, which leaning leaves alone
  packed: List<Batch> = [],
  shelf: List<Fraction>,
  rest: List<Batch>,
}

fn draft_group(
  lines: [Line],
  stock: [Fraction],
  counted: Plan,
  households: Int,
  effort: Effort,
  preferred: ItemId?,
) -> Draft {
  var draft = Draft {
    lines,
    waiting: same_demand(lines, households),
    staying: counted.households - households,
    shelf: stock,
    rest: lines.flat_map(line => listed(line, counted.batches)),
  }

  if preferred is some(item) { draft.settle_preferred(item, effort) }

  // The next two steps go for kits that have just their own item.
  for line in lines { draft.take_from_rest(line, only: line.item) }
  own = lines.map(line => Batch.of_source(line, line.own_source(), draft.waiting[line.item]))
  if own.all(batch => batch.households == 0) or draft.try_to_pack(own, effort) { return draft }

  leaning = Effort.brief(min(effort.max_branches, branches_to_lean))
  for line in lines { draft.pack_most(line, line.own_source(), leaning) }

  for line in lines { draft.take_from_rest(line) }
  draft.use_spare_stock()
  draft
}

fn take_off(edit shelf: [Fraction], batch: Batch) {
  for portion in batch.portions {
    edit held = shelf[portion.source.item]
    held = held.minus(portion.amount.times(Fraction(batch.households)))
  }
}

fn Draft.pack(edit self, batch: Batch) {
  take_off(edit @shelf, batch)
  @waiting[batch.line] -= batch.households
  @packed.push(batch)
}

// Packs these batches only if a new plan is found for the rest.
fn Draft.try_to_pack(edit self, batches: [Batch], effort: Effort) -> Bool {
  var after = copy self
  for batch in batches { after.pack(batch) }
  if after.shelf.any(held => held.is_negative()) { return false }

  demand = Map.of(@lines, line => (line.item, after.waiting[line.item] + @staying))
  :filled(rest) = planner.propose(@lines, after.shelf, demand, effort) else return false
  after.rest = @lines.flat_map(line => listed(line, rest))
  self = after
  true
}

// Each line that the item stands in for takes all the kits of it that it can, before the next.
fn Draft.settle_preferred(edit self, item: ItemId, effort: Effort) {
  for line in copy @lines {
    source = line.substitute(item) else continue
    @take_from_rest(line, only: item)
    @pack_most(line, source, effort)
  }

  @settled = replace(edit @packed, [])
}

// Gives as many of the line's waiting kits as it can their whole line from the source.
fn Draft.pack_most(edit self, line: Line, source: Source, effort: Effort) {
  var most = @shelf[source.item].over(line.full_share(source)).floor_up_to(@waiting[line.item])
  var attempt = most
  while attempt > 0 {
    is_packed = @try_to_pack([Batch.of_source(line, source, attempt)], effort)
    most = if is_packed { most - attempt } else { attempt - 1 }
    attempt = most.ceil_div(2)
  }
}

// Gives the line's waiting kits the first of the mixes that the rest would have had, or of those
// that have `only` that item.
fn Draft.take_from_rest(edit self, line: Line, only: ItemId? = none) {
  for at in 0..@rest.size {
    if @rest[at].line != line.item { continue }
    if only is some(item) and not @rest[at].has_only(item) { continue }

    var moved = copy @rest[at]
    moved.households = min(moved.households, @waiting[line.item])
    @rest[at].households -= moved.households
    @pack(moved)
  }
}

// Puts what neither the order nor the rest needs of a line's own item in place of its substitutes.
fn Draft.use_spare_stock(edit self) {
  var spare = copy @shelf, improved = List<Batch>()
  for batch in @rest { take_off(edit spare, batch) }
  for line in @lines {
    for batch in listed(line, @packed) {
      before = batch.amounts(line)
      var unchanged = batch.households
      while unchanged > 0 {
        after = with_more_own(line, before, spare[line.item])
        extra = after[0].minus(before[0])
        if not extra.is_positive() { break }

        alike = spare[line.item].over(extra).floor_up_to(unchanged)
        for at, source in line.sources {
          spare[source.item] =
            spare[source.item].minus(after[at].minus(before[at]).times(Fraction(alike)))
        }

        improved.push(Batch(line, alike, after))
        unchanged -= alike
      }

      improved.push(Batch { ..batch, households: unchanged })
    }
  }

  @packed = improved
}

// Leaves out of a mix the substitutes that up to `spare` more of its own item can replace, from the
// last to the first. `amounts` has one for each of the line's sources.
fn with_more_own(line: Line, amounts: [Fraction], spare: Fraction) -> List<Fraction> {
  var more = copy amounts
  more[0] = more[0].plus(spare)

  // The line's own item comes first, so it's the last to give anything back.
  mix.trim_surplus(line, more).amounts
}
