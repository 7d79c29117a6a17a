// Judges the old formula's selection against the ladder's.
import ./call {
  Call, Kbps, is_same_video, is_visible_at, is_visible_part, more_video_costs_more, place,
  the_same_video_costs_the_same, video_cost,
}
import ./ladder { Ladder, best_useful }
import ./legacy { is_equal_share, it_fits_unless_it_underflows }
import ./spans { Span, is_true_span }

part proofs/verdicts

// How the old formula's selection differs from the ladder's.
pub type Verdict =
  | overspends    // It sends more than the bandwidth that's left after audio.
  | misses_need   // It misses a need that the ladder meets.
  | shortchanges  // It gives someone less than the ladder does.
  | does_better   // Nobody gets less, and someone gets more that their tile can show.
  | wastes        // All that it adds is too large for its tile.

// The verdict that a span's two selections deserve at one speed.
pub spec fn due_verdict(call: Call, span: Span, bandwidth: Int) -> Verdict? {
  if span.by_formula == span.by_ladder { return none }
  if video_cost(call, span.by_formula) > max(bandwidth - call.audio_kbps, 0) { return :overspends }
  if any who in 0..call.people.size { loses_need(call, span, who) } { return :misses_need }
  if any who in 0..call.people.size { gain(span, who) < 0 } { return :shortchanges }
  if any who in 0..call.people.size { gain(span, who) > 0 and has_room(call, span, who) } {
    return :does_better
  }

  :wastes
}

// How many more levels the old formula gives a person than the ladder does.
spec fn gain(span: Span, who: Int) -> Int {
  (span.by_formula.get(who) else 0) - (span.by_ladder.get(who) else 0)
}

// Says whether the ladder meets the person's need, and the old formula doesn't.
spec fn loses_need(call: Call, span: Span, who: Int) -> Bool {
  person = call.people.get(who) else return false
  (span.by_formula.get(who) else 0) < person.needed_quality() <= (span.by_ladder.get(who) else 0)
}

// Says whether the person's tile could use a better level than the ladder gives them.
spec fn has_room(call: Call, span: Span, who: Int) -> Bool {
  person = call.people.get(who) else return false
  (span.by_ladder.get(who) else 0) < best_useful(person)
}

// Returns the first verdict that applies, or none if the selections are the same.
pub fn judge(call: Call, span: Span) -> Verdict? {
  claim result == due_verdict(call, span, span.speeds.from)

  if span.by_formula == span.by_ladder { return none }
  if call.video_kbps(span.by_formula) > call.left_after_audio(span.speeds.from) {
    return :overspends
  }

  for who, person in call.people {
    invariant every i in 0..who { not loses_need(call, span, i) }

    if span.by_formula[who] < person.needed_quality() <= span.by_ladder[who] { return :misses_need }
  }

  var is_better = false
  for who, person in call.people {
    invariant every i in 0..who { gain(span, i) >= 0 }
    invariant is_better == any i in 0..who { gain(span, i) > 0 and has_room(call, span, i) }

    if span.by_formula[who] < span.by_ladder[who] { return :shortchanges }
    if min(span.by_formula[who], best_useful(person)) > span.by_ladder[who] { is_better = true }
  }

  if is_better { :does_better } else { :wastes }
}

// The old formula isn't blamed or praised for what the viewer wouldn't find.
pub proof fn verdicts_are_fair(ladder: Ladder, span: Span) {
  require is_true_span(ladder, span), span.speeds.from <= span.speeds.to

  spec call = ladder.call
  spec verdict = due_verdict(call, span, span.speeds.from)

  // It overspends only in the underflow.
  claim if verdict == :overspends { span.speeds.to < call.audio_kbps }

  // Where it misses a need, someone's picture is shorter than they asked, than their tile and than
  // the ladder's, if they have one at all.
  claim if verdict == :misses_need {
    any who, person in call.people {
      person.needs_height is some(asked)
        and person.tile is :height(rows)
        and span.by_formula[who] < span.by_ladder[who]
        and (span.by_formula[who] == 0
          or person.levels[span.by_formula[who] - 1].height
            < min(min(asked, rows), person.levels[span.by_ladder[who] - 1].height))
    }
  }

  // Where it does better, it really uses bandwidth that's there, and that the ladder doesn't.
  claim if verdict == :does_better {
    video_cost(call, span.by_ladder)
      < video_cost(call, span.by_formula)
      <= span.speeds.from - call.audio_kbps
  }

  // Where it wastes, each person who differs has a full tile already, and gets a taller level.
  claim if verdict == :wastes {
    every who, person in call.people {
      if span.by_formula[who] != span.by_ladder[who] {
        person.tile is :height(rows)
          and 1 <= span.by_ladder[who] < span.by_formula[who]
          and rows
            <= person.levels[span.by_ladder[who] - 1].height
            < person.levels[span.by_formula[who] - 1].height
      }
    }
  }

  prove ladder.select(span.speeds.from) == span.by_ladder
    and is_equal_share(call, span.speeds.from, span.by_formula)
  if span.speeds.to >= call.audio_kbps {
    it_fits_unless_it_underflows(call, max(span.speeds.from, call.audio_kbps), span.by_formula)
  }

  if verdict == :does_better {
    prove every who in 0..call.people.size { span.by_ladder[who] <= span.by_formula[who] } by {
      prove gain(span, who) >= 0
    }

    more_video_costs_more(call, span.by_ladder, span.by_formula)
  }
}
