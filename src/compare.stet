// Finds the ranges of bandwidth in which the old formula and the ladder differ.
import ./call {
  Call, Kbps, Quality, Selection, max_kbps, is_same_video, is_visible_at, is_visible_part,
  more_video_costs_more, place, the_same_video_costs_the_same, video_cost,
}
import ./ladder { Ladder, best_useful, selection_holds, the_ladder_ignores_hidden_people }
import ./legacy {
  is_equal_share, it_fits_unless_it_underflows, selection_holds_between,
  the_formula_ignores_hidden_people, there_is_one_selection,
}

// A range of speeds. Both ends are included.
pub data Speeds { from: Kbps, to: Kbps }

pub spec fn covers(speeds: Speeds, bandwidth: Int) -> Bool { speeds.from <= bandwidth <= speeds.to }

// Speeds over which neither selection changes.
pub data Span { speeds: Speeds, by_formula: Selection, by_ladder: Selection }

// Returns the highest speed, up to `limit`, to which the old formula keeps the selection that it
// makes at `from`. Its qualities only rise with the bandwidth, except where the underflow ends, so
// on either side of that a selection never comes back and a binary search finds its end.
fn formula_holds_until(call: Call, selection: Selection, from: Kbps, limit: Kbps) -> Kbps {
  require from <= limit
  proved require is_equal_share(call, from, selection)
  claim from <= result <= limit
  claim every bandwidth in from..=result { is_equal_share(call, bandwidth, selection) }

  var low = from
  var high: Kbps = if from < call.audio_kbps { min(limit, call.audio_kbps - 1) } else { limit }
  while low < high {
    // The search never crosses the speed at which the underflow ends.
    invariant from >= call.audio_kbps or high < call.audio_kbps

    middle = (low + high + 1) / 2
    if legacy.select(call, middle) == selection { low = middle } else { high = middle - 1 }
  }

  // The C function gave this selection at both ends, which settles the speeds between them.
  proof selection_holds_between(call, selection, from, low)
  low
}

pub spec fn is_true_span(ladder: Ladder, span: Span) -> Bool {
  every bandwidth in span.speeds.from..=span.speeds.to {
    ladder.select(bandwidth) == span.by_ladder
      and is_equal_share(ladder.call, bandwidth, span.by_formula)
  }
}

// Divides all speeds into spans, in ascending order.
pub fn spans(ladder: Ladder) -> List<Span> {
  // Every speed is in exactly one span.
  claim result.size > 0
    and result[0].speeds.from == 0
    and result[result.size - 1].speeds.to == max_kbps
  claim every span in result { span.speeds.from <= span.speeds.to }
  claim every at in 1..result.size { result[at].speeds.from == result[at - 1].speeds.to + 1 }

  // A span has both selections for each of its speeds.
  claim every span in result { is_true_span(ladder, span) }

  var found = List<Span>(), from: Kbps = 0
  loop {
    invariant from == if found.size == 0 { 0 } else { found[found.size - 1].speeds.to + 1 }

    by_formula = legacy.select(ladder.call, from)
    to = formula_holds_until(ladder.call, by_formula, from, ladder.holds_until(from))
    prove every bandwidth in from..=to { ladder.select(bandwidth) == ladder.select(from) } by {
      selection_holds(ladder, from, bandwidth)
    }

    found.push(Span { speeds: Speeds { from, to }, by_formula, by_ladder: ladder.select(from) })
    if to == max_kbps { return found }
    from = to + 1
  }
}

// How the old formula's selection differs from the ladder's.
pub type Verdict =
  | overspends    // It sends more than the bandwidth that's left after audio.
  | misses_need   // It misses a need that the ladder meets.
  | shortchanges  // It gives someone less than the ladder does.
  | does_better   // Nobody gets less, and someone gets more that their tile can show.
  | wastes        // All that it adds is too large for its tile.

// The verdict that a span's two selections deserve at one speed.
pub spec fn due_verdict(call: Call, span: Span, bandwidth: Int) -> Verdict? {
  if span.by_formula == span.by_ladder { return none }
  if video_cost(call, span.by_formula) > max(bandwidth - call.audio_kbps, 0) { return :overspends }
  if any who in 0..call.people.size { loses_need(call, span, who) } { return :misses_need }
  if any who in 0..call.people.size { gain(span, who) < 0 } { return :shortchanges }
  if any who in 0..call.people.size { gain(span, who) > 0 and has_room(call, span, who) } {
    return :does_better
  }

  :wastes
}

// How many more levels the old formula gives a person than the ladder does.
spec fn gain(span: Span, who: Int) -> Int {
  (span.by_formula.get(who) else 0) - (span.by_ladder.get(who) else 0)
}

// Says whether the ladder meets the person's need, and the old formula doesn't.
spec fn loses_need(call: Call, span: Span, who: Int) -> Bool {
  person = call.people.get(who) else return false
  (span.by_formula.get(who) else 0) < person.needed_quality() <= (span.by_ladder.get(who) else 0)
}

// Says whether the person's tile could use a better level than the ladder gives them.
spec fn has_room(call: Call, span: Span, who: Int) -> Bool {
  person = call.people.get(who) else return false
  (span.by_ladder.get(who) else 0) < best_useful(person)
}

// Returns the first verdict that applies, or none if the selections are the same.
pub fn Span.verdict(self, call: Call) -> Verdict? {
  claim result == due_verdict(call, self, @speeds.from)

  if @by_formula == @by_ladder { return none }
  if call.video_kbps(@by_formula) > call.left_after_audio(@speeds.from) { return :overspends }

  for who, person in call.people {
    invariant every i in 0..who { not loses_need(call, self, i) }

    if @by_formula[who] < person.needed_quality() <= @by_ladder[who] { return :misses_need }
  }

  var is_better = false
  for who, person in call.people {
    invariant every i in 0..who { gain(self, i) >= 0 }
    invariant is_better == any i in 0..who { gain(self, i) > 0 and has_room(call, self, i) }

    if @by_formula[who] < @by_ladder[who] { return :shortchanges }
    if min(@by_formula[who], best_useful(person)) > @by_ladder[who] { is_better = true }
  }

  if is_better { :does_better } else { :wastes }
}

// A span in which the two selections differ, which `compare` prints as a range.
pub data Difference { span: Span, verdict: Verdict }

pub spec fn speeds_of(differences: [Difference]) -> [Speeds] {
  differences.map(difference => difference.span.speeds)
}

// A speed is in one of the ranges if, and only if, the old formula wouldn't make the ladder's
// selection there.
pub spec fn is_exact(ladder: Ladder, ranges: [Speeds]) -> Bool {
  every bandwidth in 0..=max_kbps {
    (any speeds in ranges { covers(speeds, bandwidth) })
      == not is_equal_share(ladder.call, bandwidth, ladder.select(bandwidth))
  }
}

// A range isn't empty, and its selections and its verdict are right at each of its speeds.
pub spec fn is_true_difference(ladder: Ladder, difference: Difference) -> Bool {
  span = difference.span
  span.speeds.from <= span.speeds.to
    and is_true_span(ladder, span)
    and every bandwidth in span.speeds.from..=span.speeds.to {
      due_verdict(ladder.call, span, bandwidth) == difference.verdict
    }
}

pub spec fn is_ascending(differences: [Difference]) -> Bool {
  every at in 1..differences.size {
    differences[at - 1].span.speeds.to < differences[at].span.speeds.from
  }
}

pub fn differences(ladder: Ladder) -> List<Difference> {
  claim is_exact(ladder, speeds_of(result))
  claim is_ascending(result)
  claim every difference in result { is_true_difference(ladder, difference) }

  var found = List<Difference>()
  all = spans(ladder)
  spec original = all
  for at, span in take all {
    invariant every difference in found { difference.span.speeds.to < start_of(original, at) }
    invariant every bandwidth in 0..start_of(original, at) {
      (any difference in found { covers(difference.span.speeds, bandwidth) })
        == not is_equal_share(ladder.call, bandwidth, ladder.select(bandwidth))
    }

    proof a_span_differs_throughout_or_nowhere(ladder, span)
    verdict = span.verdict(ladder.call) else continue
    prove is_true_difference(ladder, Difference { span, verdict }) by {
      prove every bandwidth in span.speeds.from..=span.speeds.to {
        due_verdict(ladder.call, span, bandwidth) == verdict
      } by {
        a_verdict_holds_throughout(ladder, span, bandwidth)
      }
    }

    found.push(Difference { span, verdict })
  }

  found
}

// The lowest speed that the first `count` spans don't cover.
spec fn start_of(spans: [Span], count: Int) -> Int {
  if 1 <= count <= spans.size { spans[count - 1].speeds.to + 1 } else { 0 }
}

proof fn a_span_differs_throughout_or_nowhere(ladder: Ladder, span: Span) {
  require is_true_span(ladder, span)
  claim every bandwidth in span.speeds.from..=span.speeds.to {
    is_equal_share(ladder.call, bandwidth, ladder.select(bandwidth))
      == (span.by_formula == span.by_ladder)
  }

  prove every bandwidth in span.speeds.from..=span.speeds.to {
    is_equal_share(ladder.call, bandwidth, ladder.select(bandwidth))
      == (span.by_formula == span.by_ladder)
  } by {
    if is_equal_share(ladder.call, bandwidth, span.by_ladder) {
      there_is_one_selection(ladder.call, bandwidth, span.by_formula, span.by_ladder)
    }
  }
}

// A verdict is worked out at a span's lowest speed, and is printed for all of them.
pub proof fn a_verdict_holds_throughout(ladder: Ladder, span: Span, bandwidth: Kbps) {
  require is_true_span(ladder, span), span.speeds.from <= bandwidth <= span.speeds.to
  claim due_verdict(ladder.call, span, bandwidth)
    == due_verdict(ladder.call, span, span.speeds.from)

  spec audio = ladder.call.audio_kbps
  if bandwidth >= audio {
    it_fits_unless_it_underflows(ladder.call, max(span.speeds.from, audio), span.by_formula)
  }
}

// The old formula isn't blamed or praised for what the viewer wouldn't find.
pub proof fn verdicts_are_fair(ladder: Ladder, span: Span) {
  require is_true_span(ladder, span), span.speeds.from <= span.speeds.to

  spec call = ladder.call
  spec verdict = due_verdict(call, span, span.speeds.from)

  // It overspends only in the underflow.
  claim if verdict == :overspends { span.speeds.to < call.audio_kbps }

  // Where it misses a need, someone's picture is shorter than they asked, than their tile and than
  // the ladder's, if they have one at all.
  claim if verdict == :misses_need {
    any who, person in call.people {
      person.needs_height is some(asked)
        and person.tile is :height(rows)
        and span.by_formula[who] < span.by_ladder[who]
        and (span.by_formula[who] == 0
          or person.levels[span.by_formula[who] - 1].height
            < min(min(asked, rows), person.levels[span.by_ladder[who] - 1].height))
    }
  }

  // Where it does better, it really uses bandwidth that's there, and that the ladder doesn't.
  claim if verdict == :does_better {
    video_cost(call, span.by_ladder)
      < video_cost(call, span.by_formula)
      <= span.speeds.from - call.audio_kbps
  }

  // Where it wastes, each person who differs has a full tile already, and gets a taller level.
  claim if verdict == :wastes {
    every who, person in call.people {
      if span.by_formula[who] != span.by_ladder[who] {
        person.tile is :height(rows)
          and 1 <= span.by_ladder[who] < span.by_formula[who]
          and rows
            <= person.levels[span.by_ladder[who] - 1].height
            < person.levels[span.by_formula[who] - 1].height
      }
    }
  }

  prove ladder.select(span.speeds.from) == span.by_ladder
    and is_equal_share(call, span.speeds.from, span.by_formula)
  if span.speeds.to >= call.audio_kbps {
    it_fits_unless_it_underflows(call, max(span.speeds.from, call.audio_kbps), span.by_formula)
  }

  if verdict == :does_better {
    prove every who in 0..call.people.size { span.by_ladder[who] <= span.by_formula[who] } by {
      prove gain(span, who) >= 0
    }

    more_video_costs_more(call, span.by_ladder, span.by_formula)
  }
}

// Speeds that all have one verdict, which `compare --brief` prints as a line.
pub data BriefRange { speeds: Speeds, verdict: Verdict }

spec fn encloses(outer: Speeds, inner: Speeds) -> Bool {
  outer.from <= inner.from and inner.to <= outer.to
}

// The ranges aren't empty, ascend and don't overlap, and no two that touch have the same verdict.
pub spec fn is_joined(ranges: [BriefRange]) -> Bool {
  (every range in ranges { range.speeds.from <= range.speeds.to })
    and (every at in 0..ranges.size {
      every earlier in 0..at { ranges[earlier].speeds.to < ranges[at].speeds.from }
    })
    and every at in 1..ranges.size {
      ranges[at - 1].speeds.to + 1 < ranges[at].speeds.from
        or ranges[at - 1].verdict != ranges[at].verdict
    }
}

// Each difference lies within a range that has its verdict, and the ranges cover no other speed.
pub spec fn is_brief_form(differences: [Difference], ranges: [BriefRange]) -> Bool {
  (every difference in differences {
    any range in ranges {
      encloses(range.speeds, difference.span.speeds) and range.verdict == difference.verdict
    }
  })
    and every range in ranges {
      every bandwidth in range.speeds.from..=range.speeds.to {
        any difference in differences { covers(difference.span.speeds, bandwidth) }
      }
    }
}

// Joins the differences that touch and have the same verdict. Those with a gap between them stay
// apart, since the selections agree there, and a range that covered it would say that they don't.
pub fn brief_ranges(differences: [Difference]) -> List<BriefRange> {
  proved require is_ascending(differences)
  proved require every difference in differences {
    difference.span.speeds.from <= difference.span.speeds.to
  }

  claim is_joined(result)
  claim is_brief_form(differences, result)

  var ranges = List<BriefRange>()
  for at, difference in differences {
    invariant if at > 0 {
      ranges[ranges.size - 1].speeds.to == differences[at - 1].span.speeds.to
    }

    Difference { span, verdict } = difference
    if ranges.last() is some(last)
        and last.speeds.to + 1 == span.speeds.from
        and last.verdict == verdict {
      ranges[ranges.size - 1].speeds.to = span.speeds.to
    } else {
      ranges.push(BriefRange { speeds: span.speeds, verdict })
    }
  }

  ranges
}

pub proof fn the_brief_form_is_exact(
  ladder: Ladder,
  differences: [Difference],
  ranges: [BriefRange],
) {
  require is_exact(ladder, speeds_of(differences)), is_brief_form(differences, ranges)
  claim is_exact(ladder, ranges.map(range => range.speeds))
}

// `compare` works on the visible part of a call, and its ranges are exact for the whole call too.
pub proof fn the_whole_call_has_the_same_ranges(whole: Ladder, visible: Ladder, ranges: [Speeds]) {
  require is_visible_part(visible.call, whole.call), is_exact(visible, ranges)
  claim is_exact(whole, ranges)

  prove every bandwidth in 0..=max_kbps {
    is_equal_share(whole.call, bandwidth, whole.select(bandwidth))
      == is_equal_share(visible.call, bandwidth, visible.select(bandwidth))
  } by {
    the_ladder_ignores_hidden_people(whole, visible, bandwidth)
    the_formula_ignores_hidden_people(
      whole.call,
      visible.call,
      bandwidth,
      whole.select(bandwidth),
      visible.select(bandwidth),
    )
  }
}

// A range's selections and verdict are those of the whole call, at each of its speeds.
pub proof fn the_whole_call_has_the_same_verdicts(
  whole: Ladder,
  visible: Ladder,
  difference: Difference,
  bandwidth: Kbps,
  by_formula: Selection,
) {
  require is_visible_part(visible.call, whole.call), is_true_difference(visible, difference)
  require covers(difference.span.speeds, bandwidth),
    is_equal_share(whole.call, bandwidth, by_formula)

  spec shown = difference.span
  spec span = Span { ..shown, by_formula, by_ladder: whole.select(bandwidth) }
  claim is_same_video(whole.call, span.by_formula, visible.call, shown.by_formula)
  claim is_same_video(whole.call, span.by_ladder, visible.call, shown.by_ladder)
  claim due_verdict(whole.call, span, bandwidth) == difference.verdict

  the_ladder_ignores_hidden_people(whole, visible, bandwidth)
  the_formula_ignores_hidden_people(
    whole.call, visible.call, bandwidth, by_formula, shown.by_formula,
  )
  the_same_video_has_one_verdict(whole.call, span, visible.call, shown, bandwidth)
}

proof fn the_same_video_has_one_verdict(
  whole: Call,
  span: Span,
  visible: Call,
  shown: Span,
  bandwidth: Int,
) {
  require is_visible_part(visible, whole)
  require is_same_video(whole, span.by_formula, visible, shown.by_formula)
  require is_same_video(whole, span.by_ladder, visible, shown.by_ladder)
  claim due_verdict(whole, span, bandwidth) == due_verdict(visible, shown, bandwidth)

  the_same_video_costs_the_same(
    whole, span.by_formula, visible, shown.by_formula, whole.people.size,
  )
  prove video_cost(whole, span.by_formula) == video_cost(visible, shown.by_formula)
  prove every who in 0..whole.people.size {
    if is_visible_at(whole, who) {
      gain(span, who) == gain(shown, place(whole, who))
        and loses_need(whole, span, who) == loses_need(visible, shown, place(whole, who))
        and has_room(whole, span, who) == has_room(visible, shown, place(whole, who))
    } else {
      gain(span, who) == 0 and not loses_need(whole, span, who)
    }
  }

  prove (span.by_formula == span.by_ladder) == (shown.by_formula == shown.by_ladder)
}
