// Finds the ranges of bandwidth in which the old formula and the ladder differ.
import ./call { Call, Kbps, Quality, Selection, max_kbps }
import ./ladder { Ladder }
import ./legacy

// Speeds over which neither selection changes. Both ends are included.
pub data Span { from: Kbps, to: Kbps, by_formula: Selection, by_ladder: Selection }

// Returns the highest speed, up to `limit`, to which the old formula keeps the selection that it
// makes at `from`. Its qualities only rise with the bandwidth, except where the underflow ends, so
// on either side of that a selection never comes back and a binary search finds its end.
fn formula_holds_until(call: Call, selection: Selection, from: Kbps, limit: Kbps) -> Kbps {
  require from <= limit

  var low = from
  var high: Kbps = if from < call.audio_kbps { min(limit, call.audio_kbps - 1) } else { limit }
  while low < high {
    middle = (low + high + 1) / 2
    if legacy.select(call, middle) == selection { low = middle } else { high = middle - 1 }
  }

  low
}

// Divides all speeds into spans, in ascending order.
pub fn spans(ladder: Ladder) -> List<Span> {
  var found = List<Span>(), from: Kbps = 0
  loop {
    by_formula = legacy.select(ladder.call, from)
    to = formula_holds_until(ladder.call, by_formula, from, ladder.holds_until(from))
    found.push(Span { from, to, by_formula, by_ladder: ladder.select(from) })
    if to == max_kbps { return found }
    from = to + 1
  }
}

// How the old formula's selection differs from the ladder's.
pub type Verdict =
  | overspends    // It sends more than the bandwidth that's left after audio.
  | shortchanges  // It gives someone less than the ladder does.
  | does_better   // Nobody gets less, and someone gets more that their tile can show.
  | wastes        // All that it adds is too large for its tile.

// Returns the first verdict that applies, or none if the selections are the same.
pub fn Span.verdict(self, call: Call) -> Verdict? {
  if @by_formula == @by_ladder { return none }
  if call.video_kbps(@by_formula) > call.left_after_audio(@from) { return :overspends }

  var is_better = false
  for who, person in call.people {
    if @by_formula[who] < @by_ladder[who] { return :shortchanges }
    if min(@by_formula[who], ladder.best_useful(person)) > @by_ladder[who] { is_better = true }
  }

  if is_better { :does_better } else { :wastes }
}
