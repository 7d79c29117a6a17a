// Lemmas about when a verdict stays the same.
part of verdicts

// A verdict is worked out at a span's lowest speed, and is printed for all of them.
pub proof fn a_verdict_holds_throughout(ladder: Ladder, span: Span, bandwidth: Kbps) {
  require is_true_span(ladder, span), span.speeds.from <= bandwidth <= span.speeds.to
  claim due_verdict(ladder.call, span, bandwidth)
    == due_verdict(ladder.call, span, span.speeds.from)

  spec audio = ladder.call.audio_kbps
  if bandwidth >= audio {
    it_fits_unless_it_underflows(ladder.call, max(span.speeds.from, audio), span.by_formula)
  }
}

pub proof fn the_same_video_has_one_verdict(
  whole: Call,
  span: Span,
  visible: Call,
  shown: Span,
  bandwidth: Int,
) {
  require is_visible_part(visible, whole)
  require is_same_video(whole, span.by_formula, visible, shown.by_formula)
  require is_same_video(whole, span.by_ladder, visible, shown.by_ladder)
  claim due_verdict(whole, span, bandwidth) == due_verdict(visible, shown, bandwidth)

  the_same_video_costs_the_same(
    whole, span.by_formula, visible, shown.by_formula, whole.people.size,
  )
  prove video_cost(whole, span.by_formula) == video_cost(visible, shown.by_formula)
  prove every who in 0..whole.people.size {
    if is_visible_at(whole, who) {
      gain(span, who) == gain(shown, place(whole, who))
        and loses_need(whole, span, who) == loses_need(visible, shown, place(whole, who))
        and has_room(whole, span, who) == has_room(visible, shown, place(whole, who))
    } else {
      gain(span, who) == 0 and not loses_need(whole, span, who)
    }
  }

  prove (span.by_formula == span.by_ladder) == (shown.by_formula == shown.by_ladder)
}
