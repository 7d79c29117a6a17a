// `compare` works on the visible part of a call. These proofs carry its results over to the whole
// call, with its hidden people.
part of compare

// Ranges that are exact for the visible part, in either form, are exact for the whole call.
pub proof fn the_whole_call_has_the_same_ranges(whole: Ladder, visible: Ladder, ranges: [Speeds]) {
  require is_visible_part(visible.call, whole.call), is_exact(visible, ranges)
  claim is_exact(whole, ranges)

  prove every bandwidth in 0..=max_kbps {
    is_equal_share(whole.call, bandwidth, whole.select(bandwidth))
      == is_equal_share(visible.call, bandwidth, visible.select(bandwidth))
  } by {
    the_ladder_ignores_hidden_people(whole, visible, bandwidth)
    the_formula_ignores_hidden_people(
      whole.call,
      visible.call,
      bandwidth,
      whole.select(bandwidth),
      visible.select(bandwidth),
    )
  }
}

// A range's selections and verdict are those of the whole call, at each of its speeds.
pub proof fn the_whole_call_has_the_same_verdicts(
  whole: Ladder,
  visible: Ladder,
  difference: Difference,
  bandwidth: Kbps,
  by_formula: Selection,
) {
  require is_visible_part(visible.call, whole.call), is_true_difference(visible, difference)
  require covers(difference.span.speeds, bandwidth),
    is_equal_share(whole.call, bandwidth, by_formula)

  spec shown = difference.span
  spec span = Span { ..shown, by_formula, by_ladder: whole.select(bandwidth) }
  claim is_same_video(whole.call, span.by_formula, visible.call, shown.by_formula)
  claim is_same_video(whole.call, span.by_ladder, visible.call, shown.by_ladder)
  claim due_verdict(whole.call, span, bandwidth) == difference.verdict

  the_ladder_ignores_hidden_people(whole, visible, bandwidth)
  the_formula_ignores_hidden_people(
    whole.call, visible.call, bandwidth, by_formula, shown.by_formula,
  )
  the_same_video_has_one_verdict(whole.call, span, visible.call, shown, bandwidth)
}
