// Finds the ranges of bandwidth in which the old formula and the ladder differ.
import ./call { Kbps, Selection, is_same_video, is_visible_part, max_kbps }
import ./ladder { Ladder, the_ladder_ignores_hidden_people }
import ./legacy { is_equal_share, the_formula_ignores_hidden_people, there_is_one_selection }
import ./spans { Span, Speeds, covers, is_true_span }
import ./verdicts {
  Verdict, a_verdict_holds_throughout, due_verdict, the_same_video_has_one_verdict,
}

// A span in which the two selections differ, which `compare` prints as a range.
pub data Difference { span: Span, verdict: Verdict }

pub spec fn speeds_of(differences: [Difference]) -> [Speeds] {
  differences.map(difference => difference.span.speeds)
}

// A speed is in one of the ranges if, and only if, the old formula wouldn't make the ladder's
// selection there.
pub spec fn is_exact(ladder: Ladder, ranges: [Speeds]) -> Bool {
  every bandwidth in 0..=max_kbps {
    (any speeds in ranges { covers(speeds, bandwidth) })
      == not is_equal_share(ladder.call, bandwidth, ladder.select(bandwidth))
  }
}

// A range isn't empty, and its selections and its verdict are right at each of its speeds.
pub spec fn is_true_difference(ladder: Ladder, difference: Difference) -> Bool {
  span = difference.span
  span.speeds.from <= span.speeds.to
    and is_true_span(ladder, span)
    and every bandwidth in span.speeds.from..=span.speeds.to {
      due_verdict(ladder.call, span, bandwidth) == difference.verdict
    }
}

pub spec fn is_ascending(differences: [Difference]) -> Bool {
  every at in 1..differences.size {
    differences[at - 1].span.speeds.to < differences[at].span.speeds.from
  }
}

pub fn differences(ladder: Ladder) -> List<Difference> {
  claim is_exact(ladder, speeds_of(result))
  claim is_ascending(result)
  claim every difference in result { is_true_difference(ladder, difference) }

  var found = List<Difference>()
  all = spans.find(ladder)
  spec original = all
  for at, span in take all {
    invariant every difference in found { difference.span.speeds.to < start_of(original, at) }
    invariant every bandwidth in 0..start_of(original, at) {
      (any difference in found { covers(difference.span.speeds, bandwidth) })
        == not is_equal_share(ladder.call, bandwidth, ladder.select(bandwidth))
    }

    proof a_span_differs_throughout_or_nowhere(ladder, span)
    verdict = verdicts.judge(ladder.call, span) else continue
    prove is_true_difference(ladder, Difference { span, verdict }) by {
      prove every bandwidth in span.speeds.from..=span.speeds.to {
        due_verdict(ladder.call, span, bandwidth) == verdict
      } by {
        a_verdict_holds_throughout(ladder, span, bandwidth)
      }
    }

    found.push(Difference { span, verdict })
  }

  found
}

// The lowest speed that the first `count` spans don't cover.
spec fn start_of(all: [Span], count: Int) -> Int {
  if 1 <= count <= all.size { all[count - 1].speeds.to + 1 } else { 0 }
}

proof fn a_span_differs_throughout_or_nowhere(ladder: Ladder, span: Span) {
  require is_true_span(ladder, span)
  claim every bandwidth in span.speeds.from..=span.speeds.to {
    is_equal_share(ladder.call, bandwidth, ladder.select(bandwidth))
      == (span.by_formula == span.by_ladder)
  }

  prove every bandwidth in span.speeds.from..=span.speeds.to {
    is_equal_share(ladder.call, bandwidth, ladder.select(bandwidth))
      == (span.by_formula == span.by_ladder)
  } by {
    if is_equal_share(ladder.call, bandwidth, span.by_ladder) {
      there_is_one_selection(ladder.call, bandwidth, span.by_formula, span.by_ladder)
    }
  }
}

// `compare` works on the visible part of a call, and its ranges are exact for the whole call too.
pub proof fn the_whole_call_has_the_same_ranges(whole: Ladder, visible: Ladder, ranges: [Speeds]) {
  require is_visible_part(visible.call, whole.call), is_exact(visible, ranges)
  claim is_exact(whole, ranges)

  prove every bandwidth in 0..=max_kbps {
    is_equal_share(whole.call, bandwidth, whole.select(bandwidth))
      == is_equal_share(visible.call, bandwidth, visible.select(bandwidth))
  } by {
    the_ladder_ignores_hidden_people(whole, visible, bandwidth)
    the_formula_ignores_hidden_people(
      whole.call,
      visible.call,
      bandwidth,
      whole.select(bandwidth),
      visible.select(bandwidth),
    )
  }
}

// A range's selections and verdict are those of the whole call, at each of its speeds.
pub proof fn the_whole_call_has_the_same_verdicts(
  whole: Ladder,
  visible: Ladder,
  difference: Difference,
  bandwidth: Kbps,
  by_formula: Selection,
) {
  require is_visible_part(visible.call, whole.call), is_true_difference(visible, difference)
  require covers(difference.span.speeds, bandwidth),
    is_equal_share(whole.call, bandwidth, by_formula)

  spec shown = difference.span
  spec span = Span { ..shown, by_formula, by_ladder: whole.select(bandwidth) }
  claim is_same_video(whole.call, span.by_formula, visible.call, shown.by_formula)
  claim is_same_video(whole.call, span.by_ladder, visible.call, shown.by_ladder)
  claim due_verdict(whole.call, span, bandwidth) == difference.verdict

  the_ladder_ignores_hidden_people(whole, visible, bandwidth)
  the_formula_ignores_hidden_people(
    whole.call, visible.call, bandwidth, by_formula, shown.by_formula,
  )
  the_same_video_has_one_verdict(whole.call, span, visible.call, shown, bandwidth)
}
