import random
import ./fixtures { amounts, tangled_lines }
import ./model { Sample }
import ./planner { Effort }

fn plain_lines(count: Size) -> List<Line> {
  List.filled_by(count, item => Line(item, :count, Fraction(1)))
}

fn limiting_in_full(lines: [Line], stock: [Fraction], households: Int) -> List<ItemId> {
  var search = Search()
  named = limiting(lines, stock, households, edit search)
  expect not search.has_given_up
  named
}

// A larger kit than the model's. Each of a line's `sources` fills it one for one, so a set of lines
// can be filled just when no part of it needs more than that part's sources hold.
data Web { needs: List<Int>, sources: List<List<Int>>, held: List<Int> }

fn Web.drawn(edit rng: random.Rng) -> Web {
  size = 4 + rng.below(4)
  items = List.filled_by(size + 1 + rng.below(3), item => item)
  Web {
    needs: List.filled_by(size, _ => 1 + rng.below(2)),
    sources: List.filled_by(size, line => {
      items.filter(item => item == line or rng.below(if item < size { 8 } else { 2 }) == 0)
    }),
    held: items.map(_ => 1 + rng.below(4)),
  }
}

fn Web.lines(self) -> List<Line> {
  List.filled_by(@needs.size, own => {
    var line = Line(own, :count, Fraction(@needs[own]))
    for item in @sources[own] {
      if item != own { line.allow(item, :count, Fraction(1)) }
    }

    line
  })
}

// Every set of lines that needs more than its sources hold.
fn Web.short_sets(self, households: Int) -> List<Set<Int>> {
  var sets: List<List<Int>> = [[]]
  for line in 0..@needs.size { sets += sets.map(set => set + [line]) }
  short = sets.filter(set => {
    items = Set.of(set.flat_map(line => @sources[line])).keys()
    items.sum(item => @held[item]) < set.sum(line => @needs[line] * households)
  })

  short.map(set => Set.of(set))
}

fn Web.first_count_out_of_reach(self) -> Int {
  var households = 1
  while @short_sets(households).is_empty() { households += 1 }
  households
}

// The lines of every short set that has no smaller one inside it.
fn Web.limiting(self, households: Int) -> List<Int> {
  short = @short_sets(households)
  least = short.filter(set => not short.any(part => part.size < set.size and set.has_all(part)))
  Set.of(least.flat_map(set => set.keys())).keys().sorted()
}

test "every item in a tie is named" {
  expect limiting_in_full(plain_lines(3), amounts([4, 5, 4]), 5) == [0, 2]
}

test "lines that compete are all named, but not one that has another source" {
  var lines = plain_lines(4)
  for edit line in lines { line.allow(4, :count, Fraction(1)) }
  lines[1].allow(5, :count, Fraction(1))
  expect limiting_in_full(lines, amounts([4, 0, 4, 4, 1, 99]), 5) == [0, 2, 3]
}

test "thirty lines that tie for one substitute are named, and ten that don't need it aren't" {
  var lines = plain_lines(40)
  for edit line in lines { line.allow(40, :count, Fraction(1)) }
  held = List.filled(30, 100) + List.filled(10, 200) + [15]
  expect limiting_in_full(lines, amounts(held), 101) == List.filled_by(30, item => Size(item))
}

test "the named lines do limit the count, and the others don't" (drawn: Sample) {
  set_time_limit(120s)
  sample = each(drawn, drawn.all_counted())
  held = sample.held()
  most = sample.most([0, 1, 2], held)
  named = limiting_in_full(sample.lines(), sample.stock(), most + 1)
  sample.expect_limiting(held, named.map(line => Int(line)))
}

test "the named lines are just those that trying every set of lines finds" (seed: u64) {
  set_time_limit(120s)
  var rng = random.new(seed)
  for _ in 0..5 {
    web = Web.drawn(edit rng)
    households = web.first_count_out_of_reach()
    named = limiting_in_full(web.lines(), amounts(web.held), households)
    expect named.map(line => Int(line)) == web.limiting(households)
  }
}

test "a search that stops at too many conflicts says so, and the rest can be filled" (seed: u64) {
  set_time_limit(120s)
  var rng = random.new(seed), search = Search()
  web = Web.drawn(edit rng)
  households = web.first_count_out_of_reach()
  named = limiting(web.lines(), amounts(web.held), households, edit search, each(0, 1))
    .map(line => Int(line))

  all = web.limiting(households)
  expect named.all(line => all.has(line)) and (search.has_given_up or named == all)
  expect web.short_sets(households).all(set => set.any(line => named.has(line)))
}

test "a search that gives up says so, and the lines that it doesn't name can be filled" (
  drawn: Sample,
) {
  set_time_limit(120s)
  sample = each(drawn, drawn.all_counted())
  held = sample.held()
  most = sample.most([0, 1, 2], held)
  var search = Search(Effort.brief(each(0, 1)))
  named = limiting(sample.lines(), sample.stock(), most + 1, edit search)

  rest = [0, 1, 2].filter(line => not named.has(line))
  expect not named.is_empty() and (rest.is_empty() or sample.most(rest, held) > most)
  expect search.has_given_up or named == limiting_in_full(sample.lines(), sample.stock(), most + 1)
}

test "a line that the search gave up on is named, though it may not limit" {
  lines = tangled_lines(small: 3, large: 4) + [Line(2, :count, Fraction(1))]
  var hasty = Search(Effort.brief(0))
  stock = amounts([0, 0, 1, 1, 4])
  expect limiting_in_full(lines, stock, 2) == [2]
  expect limiting(lines, stock, 2, edit hasty) == [0, 1, 2] and hasty.has_given_up
}
