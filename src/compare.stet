// Finds the ranges of bandwidth in which the old formula and the ladder differ.
import ./call { Call, Kbps, Quality, Selection, max_kbps }
import ./ladder { Ladder, selection_holds }
import ./legacy { is_equal_share, selection_holds_between, there_is_one_selection }

// Speeds over which neither selection changes. Both ends are included.
pub data Span { from: Kbps, to: Kbps, by_formula: Selection, by_ladder: Selection }

// Returns the highest speed, up to `limit`, to which the old formula keeps the selection that it
// makes at `from`. Its qualities only rise with the bandwidth, except where the underflow ends, so
// on either side of that a selection never comes back and a binary search finds its end.
fn formula_holds_until(call: Call, selection: Selection, from: Kbps, limit: Kbps) -> Kbps {
  require from <= limit
  proved require is_equal_share(call, from, selection)
  claim from <= result <= limit
  claim every bandwidth in from..=result { is_equal_share(call, bandwidth, selection) }

  var low = from
  var high: Kbps = if from < call.audio_kbps { min(limit, call.audio_kbps - 1) } else { limit }
  while low < high {
    invariant is_equal_share(call, low, selection)
    invariant from >= call.audio_kbps or high < call.audio_kbps

    middle = (low + high + 1) / 2
    if legacy.select(call, middle) == selection { low = middle } else { high = middle - 1 }
  }

  proof selection_holds_between(call, selection, from, low)
  low
}

// Says whether a span has both selections for each of its speeds.
pub spec fn is_true_span(ladder: Ladder, span: Span) -> Bool {
  every bandwidth in span.from..=span.to {
    ladder.select(bandwidth) == span.by_ladder
      and is_equal_share(ladder.call, bandwidth, span.by_formula)
  }
}

// Divides all speeds into spans, in ascending order.
pub fn spans(ladder: Ladder) -> List<Span> {
  // Every speed is in exactly one span.
  claim result.size > 0 and result[0].from == 0 and result[result.size - 1].to == max_kbps
  claim every span in result { span.from <= span.to }
  claim every at in 1..result.size { result[at].from == result[at - 1].to + 1 }

  claim every span in result { is_true_span(ladder, span) }

  var found = List<Span>(), from: Kbps = 0
  loop {
    invariant from == if found.size == 0 { 0 } else { found[found.size - 1].to + 1 }
    invariant found.size == 0 or found[0].from == 0

    by_formula = legacy.select(ladder.call, from)
    to = formula_holds_until(ladder.call, by_formula, from, ladder.holds_until(from))
    prove every bandwidth in from..=to { ladder.select(bandwidth) == ladder.select(from) } by {
      selection_holds(ladder, from, bandwidth)
    }

    found.push(Span { from, to, by_formula, by_ladder: ladder.select(from) })
    if to == max_kbps { return found }
    from = to + 1
  }
}

// How the old formula's selection differs from the ladder's.
pub type Verdict =
  | overspends    // It sends more than the bandwidth that's left after audio.
  | shortchanges  // It gives someone less than the ladder does.
  | does_better   // Nobody gets less, and someone gets more that their tile can show.
  | wastes        // All that it adds is too large for its tile.

// Returns the first verdict that applies, or none if the selections are the same.
pub fn Span.verdict(self, call: Call) -> Verdict? {
  if @by_formula == @by_ladder { return none }
  if call.video_kbps(@by_formula) > call.left_after_audio(@from) { return :overspends }

  var is_better = false
  for who, person in call.people {
    if @by_formula[who] < @by_ladder[who] { return :shortchanges }
    if min(@by_formula[who], ladder.best_useful(person)) > @by_ladder[who] { is_better = true }
  }

  if is_better { :does_better } else { :wastes }
}
