// Finds the ranges of bandwidth in which the old formula and the ladder differ. They're the spans
// from spans.stet to which verdicts.stet gives a verdict.
import ./call { Kbps, Selection, is_same_video, is_visible_part, max_kbps }
import ./ladder { Ladder, the_ladder_ignores_hidden_people }
import ./legacy { is_equal_share, the_formula_ignores_hidden_people, there_is_one_selection }
import ./spans { Span, Speeds, covers, is_true_span }
import ./verdicts {
  Verdict, a_verdict_holds_throughout, due_verdict, the_same_video_has_one_verdict,
}

part whole_call, proofs/compare

// A span in which the two selections differ, which `compare` prints as a range.
pub data Difference { span: Span, verdict: Verdict }

pub spec fn speeds_of(differences: [Difference]) -> [Speeds] {
  differences.map(difference => difference.span.speeds)
}

// A speed is in one of the ranges if, and only if, the old formula wouldn't make the ladder's
// selection there.
pub spec fn is_exact(ladder: Ladder, ranges: [Speeds]) -> Bool {
  every bandwidth in 0..=max_kbps {
    (any speeds in ranges { covers(speeds, bandwidth) })
      == not is_equal_share(ladder.call, bandwidth, ladder.select(bandwidth))
  }
}

// A range isn't empty, and its selections and its verdict are right at each of its speeds.
pub spec fn is_true_difference(ladder: Ladder, difference: Difference) -> Bool {
  span = difference.span
  span.speeds.from <= span.speeds.to
    and is_true_span(ladder, span)
    and every bandwidth in span.speeds.from..=span.speeds.to {
      due_verdict(ladder.call, span, bandwidth) == difference.verdict
    }
}

pub spec fn is_ascending(differences: [Difference]) -> Bool {
  every at in 1..differences.size {
    differences[at - 1].span.speeds.to < differences[at].span.speeds.from
  }
}

pub fn differences(ladder: Ladder) -> List<Difference> {
  claim is_exact(ladder, speeds_of(result))
  claim is_ascending(result)
  claim every difference in result { is_true_difference(ladder, difference) }

  var found = List<Difference>()
  all = spans.find(ladder)
  spec original = all
  for at, span in take all {
    invariant every difference in found { difference.span.speeds.to < start_of(original, at) }
    invariant every bandwidth in 0..start_of(original, at) {
      (any difference in found { covers(difference.span.speeds, bandwidth) })
        == not is_equal_share(ladder.call, bandwidth, ladder.select(bandwidth))
    }

    proof a_span_differs_throughout_or_nowhere(ladder, span)
    verdict = verdicts.judge(ladder.call, span) else continue
    prove is_true_difference(ladder, Difference { span, verdict }) by {
      prove every bandwidth in span.speeds.from..=span.speeds.to {
        due_verdict(ladder.call, span, bandwidth) == verdict
      } by {
        a_verdict_holds_throughout(ladder, span, bandwidth)
      }
    }

    found.push(Difference { span, verdict })
  }

  found
}
