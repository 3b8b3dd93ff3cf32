// Small depots to generate, and a slow model that packs their kits one household at a time. The
// model is written from the rules in NOTES.md, and calls none of the program's code.
import ./fraction { Fraction }
import ./kit { Line, Measure }

pub type Portions = Int where 0 <= it <= 6
pub type Need = Int where 1 <= it <= 3

// The model's amounts are in portions, so one for one can be a can for 400 g. A milliliter is there
// for ratios such as 2 cans to 1 ml, which are whole numbers though the line has no pieces.
pub table Kind | measure: Measure | portion: Int {
  can          | :count           | 1
  grain        | :weight          | 400
  liquid       | :volume          | 1
}

pub table Ratio | uses: Int | replaces: Int {
  one_for_one   | 1         | 1
  two_for_one   | 2         | 1
  one_for_two   | 1         | 2
  three_for_two | 3         | 2
}

// Four items, of which the first three are in the kit. ratios[line][item] is set if the item may
// stand in for the line's own.
pub data Sample {
  kinds: [Kind; 4],
  portions: [Portions; 4],
  needs: [Need; 3],
  ratios: [[Ratio?; 4]; 3],
}

// Whole pieces make the search branch, and few samples are drawn with nothing else.
pub fn Sample.all_counted(self) -> Sample { Sample { ..self, kinds: [Kind.can; 4] } }

// A ranked list can be for dozens of households, which take the model too long with needs of 3.
pub fn Sample.with_small_needs(self) -> Sample {
  var small = copy self
  for edit need in small.needs { need = min(need, 2) }
  small
}

pub fn Sample.held(self) -> List<Int> { @portions.map(portions => Int(portions)) }

pub fn Sample.is_counted(self, item: Int) -> Bool { @kinds[item] == :can }

// The ratio at which an item fills a line, if it may.
pub fn Sample.ratio(self, line: Int, item: Int) -> Ratio? {
  if item == line { Ratio.one_for_one } else { @ratios[line][item] }
}

// The lines that the item may stand in for, in the kit's order.
pub fn Sample.lines_replaced_by(self, item: Int) -> List<Int> {
  [0, 1, 2].filter(line => line != item and @ratios[line][item] is not none)
}

// Converts portions to the item's common unit.
pub fn Sample.amount(self, item: Int, portions: Int) -> Fraction {
  Fraction(portions * @kinds[item].portion)
}

pub fn Sample.stock(self) -> List<Fraction> {
  List.filled_by(4, item => @amount(item, @portions[item]))
}

pub fn Sample.lines(self) -> List<Line> {
  List.filled_by(3, own => {
    var line = Line(own, @kinds[own].measure, @amount(own, @needs[own]))
    for item, allowed in @ratios[own] {
      if item != own and allowed is some(ratio) {
        rate = @amount(item, ratio.uses).over(@amount(own, ratio.replaces))
        line.allow(item, @kinds[item].measure, rate)
      }
    }

    line
  })
}

// What a piece gives, at any of the ratios, is a whole number of these.
const sixths_per_portion = 6

// Pieces are taken off the shelf as each kit is packed. What a kit is to get from goods that are
// weighed or measured is only noted in `owed`, in sixths for each line, since those can be split in
// any way.
data Packing { shelf: [Int; 4], owed: [Int; 3] }

// Every way that the kits so far could have been packed, from that many `sixths` of each item.
data Packer { sixths: [Int; 4], packings: Set<Packing>, is_covered: Map<[Int; 3], Bool> = Map() }

fn Packer.new(held: [Int]) -> Packer {
  Packer.of_sixths(held.map(portions => portions * sixths_per_portion))
}

fn Packer.of_sixths(held: [Int]) -> Packer {
  sixths = [held[0], held[1], held[2], held[3]]
  var shelf = sixths
  for edit amount in shelf { amount /= sixths_per_portion }
  Packer { sixths, packings: Set.of([Packing { shelf, owed: [0; 3] }]) }
}

fn Packer.pack(edit self, sample: Sample, line: Int) {
  var kept = Set<Packing>(), debts = Map<[Int; 4], List<[Int; 3]>>()
  after = sample.after_packing(line, @packings).keys()
  for packing in after.sorted_by(packing => packing.owed.sum() - packing.shelf.sum()) {
    if packing.is_bettered(debts) { continue }
    debts.get_or_insert(packing.shelf, []).push(packing.owed)
    if @is_covered.get_or_insert_by(packing.owed, () => sample.can_pour(packing.owed, @sixths)) {
      kept.add(packing)
    }
  }

  @packings = kept
}

// Whether an earlier packing owes no line more, and has the same shelf or one more piece on it.
// `debts` has what's owed beside each shelf. Dropping such packings only saves time.
fn Packing.is_bettered(self, debts: Map<[Int; 4], List<[Int; 3]>>) -> Bool {
  for extra in 0..=4 {
    var shelf = @shelf
    if extra < 4 { shelf[extra] += 1 }
    rivals = debts.get(shelf) else continue
    if rivals.any(owed => [0, 1, 2].all(line => owed[line] <= @owed[line])) { return true }
  }

  false
}

// The most households for which these lines can be packed from `held`.
pub fn Sample.most(self, lines: [Int], held: [Int]) -> Int {
  require not lines.is_empty()

  var packer = Packer(held), households = 0
  loop {
    for line in lines { packer.pack(self, line) }
    if packer.packings.is_empty() { return households }
    households += 1
  }
}

// Whether the whole kit can be packed for this many households.
pub fn Sample.can_pack(self, held: [Int], households: Int) -> Bool {
  @can_pack_lines(held, [households; 3])
}

// The same, with a number of households for each line.
pub fn Sample.can_pack_lines(self, held: [Int], households: [Int]) -> Bool {
  Packer(held).can_pack(self, households)
}

// That many `kits` get their whole `line` from the item alone.
pub data Alone { line: Int, item: Int, kits: Int }

// Whether the whole kit can be packed for this many households, if some get just what's `given`.
pub fn Sample.can_pack_with(self, given: [Alone], households: Int) -> Bool {
  var sixths = @held().map(portions => portions * sixths_per_portion), waiting = [households; 3]
  for alone in given {
    ratio = @ratio(alone.line, alone.item) else return false
    exact = @needs[alone.line] * sixths_per_portion * ratio.uses / ratio.replaces
    share = if @is_counted(alone.item) { exact.round_up(sixths_per_portion) } else { exact }
    sixths[alone.item] -= alone.kits * share
    waiting[alone.line] -= alone.kits
  }

  sixths.all(left => left >= 0) and Packer.of_sixths(sixths).can_pack(self, waiting)
}

fn Packer.can_pack(take self, sample: Sample, households: [Int]) -> Bool {
  for line in 0..3 {
    for _ in 0..households[line] { @pack(sample, line) }
  }

  not @packings.is_empty()
}

// Every way to add one household's line to one of these packings. It's handed any pieces, one at a
// time, until they add up to its need, or else it's owed the rest. What's beyond its need is lost.
fn Sample.after_packing(self, line: Int, packings: Set<Packing>) -> Set<Packing> {
  allowed = [0, 1, 2, 3].filter(item => @ratio(line, item) is not none)
  var after = Set<Packing>(), seen = Set<(Packing, Int)>()
  var pending = packings.map(packing => (packing, @needs[line] * sixths_per_portion))
  while pending.pop() is some((packing, missing)) {
    if not seen.add((packing, missing)) { continue }
    if missing <= 0 {
      after.add(packing)
      continue
    }

    for item in allowed {
      var next = copy packing
      if not @is_counted(item) {
        next.owed[line] += missing
        after.add(next)
      } else if packing.shelf[item] > 0 and @ratio(line, item) is some(ratio) {
        next.shelf[item] -= 1
        pending.push((next, missing - sixths_per_portion * ratio.replaces / ratio.uses))
      }
    }
  }

  after
}

// There are at most six pours, and each divides by 2 or 3, so nothing below is rounded.
const crumbs_per_sixth = 6.pow(6)

// Pours an item into a line until one is empty or the other is full, and tries every order of such
// pours. That finds a way if there's one: where lines share items in a ring, goods can be shifted
// around it at no loss until the ring breaks, and what's left can be poured from its ends inward.
fn Sample.can_pour(self, owed: [Int; 3], sixths: [Int; 4]) -> Bool {
  var start = Packing { shelf: sixths, owed }
  for edit amount in start.shelf { amount *= crumbs_per_sixth }
  for edit amount in start.owed { amount *= crumbs_per_sixth }

  var pending: List<Packing> = [start], seen = Set<Packing>()
  while pending.pop() is some(packing) {
    if packing.owed.sum() == 0 { return true }
    for line in 0..3 {
      for item in 0..4 {
        ratio = @ratio(line, item) else continue
        if @is_counted(item) { continue }
        filled = min(packing.owed[line], packing.shelf[item] * ratio.replaces / ratio.uses)
        if filled == 0 { continue }
        var next = copy packing
        next.owed[line] -= filled
        next.shelf[item] -= filled * ratio.uses / ratio.replaces
        if seen.add(next) { pending.push(next) }
      }
    }
  }

  false
}

// The named lines do limit the count, and the others don't.
pub fn Sample.expect_limiting(self, held: [Int], named: [Int]) {
  most = @most([0, 1, 2], held)
  expect not named.is_empty()

  for line in 0..3 {
    (a, b) = ((line + 1) % 3, (line + 2) % 3)
    sets: List<List<Int>> = [[], [a], [b], [a, b]]
    spoils = sets.map(others => {
      (others.is_empty() or @most(others, held) > most) and @most(others + [line], held) == most
    })

    expect named.has(line) == spoils.has(true)
  }

  rest = [0, 1, 2].filter(line => not named.has(line))
  expect rest.is_empty() or @most(rest, held) > most
}

// `goals` has the households that each ranked list is for.
pub fn Sample.expect_no_list_skipped(self, held: [Int], goals: [Int]) {
  expect @rankings([0, 1, 2], held).any(ranking => ranking == goals)
}

// Each list buys a line that's short of its own item, whichever lets the `unbought` go furthest. If
// no one line helps, it buys two. A tie may go either way, so this gives every ranking that's
// right.
fn Sample.rankings(self, unbought: [Int], held: [Int]) -> List<List<Int>> {
  if unbought.size == 1 { return [[]] }
  current = @most(unbought, held)
  short = unbought.filter(line => held[line] < @needs[line] * (current + 1))
  rests = short.map(bought => unbought.filter(line => line != bought))
  furthest = rests.map(rest => @most(rest, held)).max() else panic("some line is short")

  var rankings = List<List<Int>>()
  if furthest > current {
    for rest in rests.filter(rest => @most(rest, held) == furthest) {
      for later in @rankings(rest, held) { rankings.push([furthest] + later) }
    }
  } else {
    for last in unbought {
      alone = @most([last], held)
      if alone > current and unbought.all(line => line == last or short.has(line)) {
        rankings.push([alone])
      }
    }
  }

  if rankings.is_empty() { [[]] } else { rankings }
}

// `list` has each item that's bought and its number of packs, and `sizes` has the portions in a
// pack.
pub fn held_after(held: [Int], sizes: [Int], list: [(Int, Int)]) -> List<Int> {
  var after = copy held
  for (item, count) in list { after[item] += count * sizes[item] }
  after
}

// The list reaches the count, and wouldn't with any one pack left out.
pub fn Sample.expect_just_enough(
  self,
  held: [Int],
  sizes: [Int],
  list: [(Int, Int)],
  households: Int,
) {
  after = held_after(held, sizes, list)
  expect @can_pack(after, households)

  for (item, count) in list {
    expect count > 0 and not @can_pack(held_after(after, sizes, [(item, -1)]), households)
  }
}
