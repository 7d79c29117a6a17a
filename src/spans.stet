// Divides all speeds into spans, over which neither the old formula nor the ladder changes.
import ./call { Call, Kbps, Selection, max_kbps }
import ./ladder { Ladder, selection_holds }
import ./legacy { is_equal_share, selection_holds_between }

// A range of speeds. Both ends are included.
pub data Speeds { from: Kbps, to: Kbps }

pub spec fn covers(speeds: Speeds, bandwidth: Int) -> Bool { speeds.from <= bandwidth <= speeds.to }

// Speeds over which neither selection changes.
pub data Span { speeds: Speeds, by_formula: Selection, by_ladder: Selection }

pub spec fn is_true_span(ladder: Ladder, span: Span) -> Bool {
  every bandwidth in span.speeds.from..=span.speeds.to {
    ladder.select(bandwidth) == span.by_ladder
      and is_equal_share(ladder.call, bandwidth, span.by_formula)
  }
}

// Returns the highest speed, up to `limit`, to which the old formula keeps the selection that it
// makes at `from`. Its qualities only rise with the bandwidth, except where the underflow ends, so
// on either side of that a selection never comes back and a binary search finds its end.
fn formula_holds_until(call: Call, selection: Selection, from: Kbps, limit: Kbps) -> Kbps {
  require from <= limit
  proved require is_equal_share(call, from, selection)
  claim from <= result <= limit
  claim every bandwidth in from..=result { is_equal_share(call, bandwidth, selection) }

  var low = from
  var high: Kbps = if from < call.audio_kbps { min(limit, call.audio_kbps - 1) } else { limit }
  while low < high {
    // The search never crosses the speed at which the underflow ends.
    invariant from >= call.audio_kbps or high < call.audio_kbps

    middle = (low + high + 1) / 2
    if legacy.select(call, middle) == selection { low = middle } else { high = middle - 1 }
  }

  // The C function gave this selection at both ends, which settles the speeds between them.
  proof selection_holds_between(call, selection, from, low)
  low
}

// Divides all speeds into spans, in ascending order.
pub fn find(ladder: Ladder) -> List<Span> {
  // Every speed is in exactly one span.
  claim result.size > 0
    and result[0].speeds.from == 0
    and result[result.size - 1].speeds.to == max_kbps
  claim every span in result { span.speeds.from <= span.speeds.to }
  claim every at in 1..result.size { result[at].speeds.from == result[at - 1].speeds.to + 1 }

  // A span has both selections for each of its speeds.
  claim every span in result { is_true_span(ladder, span) }

  var found = List<Span>(), from: Kbps = 0
  loop {
    invariant from == if found.size == 0 { 0 } else { found[found.size - 1].speeds.to + 1 }

    by_formula = legacy.select(ladder.call, from)
    to = formula_holds_until(ladder.call, by_formula, from, ladder.holds_until(from))
    prove every bandwidth in from..=to { ladder.select(bandwidth) == ladder.select(from) } by {
      selection_holds(ladder, from, bandwidth)
    }

    found.push(Span { speeds: Speeds { from, to }, by_formula, by_ladder: ladder.select(from) })
    if to == max_kbps { return found }
    from = to + 1
  }
}
