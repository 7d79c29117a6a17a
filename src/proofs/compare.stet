// Steps in the proof of `differences`.
part of compare

// The lowest speed that the first `count` spans don't cover.
spec fn start_of(all: [Span], count: Int) -> Int {
  if 1 <= count <= all.size { all[count - 1].speeds.to + 1 } else { 0 }
}

proof fn a_span_differs_throughout_or_nowhere(ladder: Ladder, span: Span) {
  require is_true_span(ladder, span)
  claim every bandwidth in span.speeds.from..=span.speeds.to {
    is_equal_share(ladder.call, bandwidth, ladder.select(bandwidth))
      == (span.by_formula == span.by_ladder)
  }

  prove every bandwidth in span.speeds.from..=span.speeds.to {
    is_equal_share(ladder.call, bandwidth, ladder.select(bandwidth))
      == (span.by_formula == span.by_ladder)
  } by {
    if is_equal_share(ladder.call, bandwidth, span.by_ladder) {
      there_is_one_selection(ladder.call, bandwidth, span.by_formula, span.by_ladder)
    }
  }
}
