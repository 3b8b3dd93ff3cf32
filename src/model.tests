// Small depots to generate, and a slow model that packs their kits one household at a time. The
// model is written from the rules in NOTES.md, and calls none of the program's code.
import ./fraction { Fraction }
import ./kit { Line }

pub type Pieces = Int where 0 <= it <= 6
pub type Need = Int where 1 <= it <= 2

pub table Ratio | uses: Int | replaces: Int {
  one_for_one   | 1         | 1
  two_for_one   | 2         | 1
  one_for_two   | 1         | 2
  three_for_two | 3         | 2
}

// Four counted items, of which the first three are in the kit. ratios[line][item] is set if the
// item may stand in for the line's own.
pub data Sample { pieces: [Pieces; 4], needs: [Need; 3], ratios: [[Ratio?; 4]; 3] }

pub fn Sample.stock(self) -> List<Fraction> { @pieces.map(pieces => Fraction(pieces)) }

pub fn Sample.lines(self) -> List<Line> {
  List.filled_by(3, own => {
    var line = Line(own, :count, Fraction(@needs[own]))
    for item, allowed in @ratios[own] {
      if item != own and allowed is some(ratio) {
        line.allow(item, :count, Fraction(ratio.uses, ratio.replaces))
      }
    }

    line
  })
}

// The most households for which these lines can be packed from `pieces`.
pub fn Sample.most(self, lines: [Int], pieces: [Int]) -> Int {
  require not lines.is_empty()

  var shelves = Set<List<Int>>(), households = 0  // every way that the shelves could be left
  shelves.add(copy pieces)
  loop {
    for line in lines { shelves = @after_packing(line, shelves) }
    if shelves.is_empty() { return households }
    households += 1
  }
}

pub fn Sample.held(self) -> List<Int> { @pieces.map(pieces => Int(pieces)) }

fn Sample.after_packing(self, line: Int, shelves: Set<List<Int>>) -> Set<List<Int>> {
  var by_piece: List<(Int, Int)> = [(line, 1)], by_line = List<(Int, Int)>()
  for item, allowed in @ratios[line] {
    if item == line { continue }
    ratio = allowed else continue
    if ratio.replaces == 1 {
      by_piece.push((item, ratio.uses))
    } else {
      by_line.push((item, (@needs[line] * ratio.uses).ceil_div(ratio.replaces)))
    }
  }

  var after = copy shelves
  for _ in 0..@needs[line] { after = after_taking_one_of(by_piece, after) }
  after.union(after_taking_one_of(by_line, shelves))
}

fn after_taking_one_of(choices: [(Int, Int)], shelves: Set<List<Int>>) -> Set<List<Int>> {
  var after = Set<List<Int>>()
  for shelf in shelves {
    for (item, pieces) in choices {
      if shelf[item] < pieces { continue }
      var left = copy shelf
      left[item] -= pieces
      after.add(left)
    }
  }

  after
}
