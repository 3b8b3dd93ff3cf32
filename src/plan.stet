// A plan says where each line's goods come from. The check here is all that a count rests on: it
// knows nothing of how the plan was found.
import ./fraction { Fraction }
import ./kit { ItemId, Line, Source }

// Stock that's set aside for the line whose item is `line`.
pub data Draw { line: ItemId, source: Source, steps: Fraction }

pub fn Draw.taken(self) -> Fraction { @source.takes.times(@steps) }
pub fn Draw.filled(self) -> Fraction { @source.gives.times(@steps) }

pub data Plan { households: Int, draws: List<Draw> }

pub fn Plan.is_sound(self, lines: [Line], stock: [Fraction]) -> Bool {
  @households >= 0
    and @draws.all(draw => is_allowed(draw, lines))
    and @draws.all(draw => not stock[draw.source.item].is_below(@taken_of(draw.source.item)))
    and lines.all(line => not @filled_of(line.item).is_below(line.need_for(@households)))
}

fn is_allowed(draw: Draw, lines: [Line]) -> Bool {
  lines.any(line => line.item == draw.line and line.sources.has(draw.source))
    and not draw.steps.is_negative()
    and (draw.steps.is_whole() or not draw.source.has_whole_steps)
}

fn Plan.taken_of(self, item: ItemId) -> Fraction {
  fraction.total(@draws.filter(draw => draw.source.item == item).map(draw => draw.taken()))
}

fn Plan.filled_of(self, line: ItemId) -> Fraction {
  fraction.total(@draws.filter(draw => draw.line == line).map(draw => draw.filled()))
}
