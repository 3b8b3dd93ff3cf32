// Names the kit lines that keep the count from being higher.
import ./allocation { Search }
import ./fraction { Fraction }
import ./kit { ItemId, Line }
import ./plan_unmixed
import ./planner

const default_max_conflicts = 100

// A conflict is a set of lines that can't all be filled for `households`, though they could be
// without any one of them. Usually that's a line by itself, but lines that compete for an item
// limit the count together. This names every line that's in a conflict.
//
// There can be very many conflicts, so the search gives up after `max_conflicts`. Even then, the
// lines that aren't named can be filled.
pub fn limiting(
  lines: [Line],
  stock: [Fraction],
  households: Int,
  edit search: Search,
  max_conflicts: Int = default_max_conflicts,
) -> List<ItemId> {
  short = lines.filter(line => not search.can_fill([line], stock, households))
  var findings = Findings { named: Set.of(items_of(short)), conflicts_left: max_conflicts }
  rest = lines.filter(line => not findings.named.has(line.item))
  findings.explore(rest, stock, households, edit search)
  findings.named.keys().sorted()
}

type Findings { named: Set<ItemId>, explored: Set<List<ItemId>> = Set(), conflicts_left: Int }

// Finds one conflict. Any other has to lack one of its lines, so each of those is left out in turn.
fn Findings.explore(
  edit self,
  lines: [Line],
  stock: [Fraction],
  households: Int,
  edit search: Search,
) {
  for group in planner.groups(lines) {
    if @names_all(group) or not @explored.add(items_of(group)) { continue }
    if search.can_fill(group, stock, households) { continue }

    // Named lines are the first to be dropped, which leads to a conflict with new ones.
    conflict = conflict_in(
      group.sorted_by(line => not @named.has(line.item)),
      stock,
      households,
      edit search,
    )
    @named.extend(conflict)
    @conflicts_left -= 1

    for left_out in conflict {
      others = contested(group.filter(line => line.item != left_out), stock, households)
      @explore(others, stock, households, edit search)
      if @conflicts_left < 0 {
        if not @names_all(group) { search.give_up() }
        break
      }
    }
  }
}

fn Findings.names_all(self, lines: [Line]) -> Bool { lines.all(line => @named.has(line.item)) }

// Drops each line in turn, unless the rest could then be filled. `lines` can't all be.
fn conflict_in(
  lines: [Line],
  stock: [Fraction],
  households: Int,
  edit search: Search,
) -> List<ItemId> {
  var kept = copy lines
  for line in lines {
    rest = kept.filter(other => other.item != line.item)
    if not search.can_fill(rest, stock, households) { kept = rest }
  }

  items_of(kept)
}

// Leaves out the lines that are in no conflict, since they have enough however the rest are filled.
fn contested(lines: [Line], stock: [Fraction], households: Int) -> List<Line> {
  lines.filter(line => {
    var spare = copy stock
    for other in lines {
      if other.item == line.item { continue }
      for source in other.sources {
        most = other.full_share(source).times(Fraction(households))
        left = spare[source.item].minus(most)
        spare[source.item] = if left.is_negative() { Fraction(0) } else { left }
      }
    }

    plan_unmixed.reach(line, spare).is_below(Fraction(households))
  })
}

fn items_of(lines: [Line]) -> List<ItemId> { lines.map(line => line.item) }
