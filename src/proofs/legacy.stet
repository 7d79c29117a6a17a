// Lemmas about the old formula's selections.
part of legacy

proof fn first_people_fit(call: Call, selection: Selection, share: Int, count: Size) {
  require selection.size == call.people.size, count <= call.people.size, share >= 0
  require every who, person in call.people { is_best_within(person, share, selection[who]) }
  claim cost_of_first(call, selection, count)
    <= call.people[..count].count(person => person.tile is not :hidden) * share

  if count > 0 { first_people_fit(call, selection, share, count - 1) }
}

proof fn there_is_one_best(person: Person, share: Int, one: Quality, other: Quality) {
  require is_best_within(person, share, one), is_best_within(person, share, other)
  claim one == other
}

pub proof fn there_is_one_selection(call: Call, bandwidth: Int, one: Selection, other: Selection) {
  require is_equal_share(call, bandwidth, one), is_equal_share(call, bandwidth, other)
  claim one == other

  prove every who in 0..one.size { one[who] == other[who] } by {
    there_is_one_best(call.people[who], equal_share(call, bandwidth), one[who], other[who])
  }
}

// On either side of the speed at which the underflow ends, a selection never comes back.
pub proof fn selection_holds_between(call: Call, selection: Selection, from: Kbps, to: Kbps) {
  require from >= call.audio_kbps or to < call.audio_kbps
  require is_equal_share(call, from, selection), is_equal_share(call, to, selection)
  claim every bandwidth in from..=to { is_equal_share(call, bandwidth, selection) }
}

pub proof fn it_fits_unless_it_underflows(call: Call, bandwidth: Kbps, selection: Selection) {
  require bandwidth >= call.audio_kbps, is_equal_share(call, bandwidth, selection)
  claim video_cost(call, selection) <= bandwidth - call.audio_kbps

  first_people_fit(call, selection, equal_share(call, bandwidth), call.people.size)
}
