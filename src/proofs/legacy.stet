// Lemmas that the old formula's proofs use.
part of legacy

proof fn first_people_fit(call: Call, selection: Selection, share: Int, count: Size) {
  require selection.size == call.people.size, count <= call.people.size, share >= 0
  require every who, person in call.people { is_best_within(person, share, selection[who]) }
  claim cost_of_first(call, selection, count)
    <= call.people[..count].count(person => person.tile is not :hidden) * share

  if count > 0 { first_people_fit(call, selection, share, count - 1) }
}

proof fn there_is_one_best(person: Person, share: Int, one: Quality, other: Quality) {
  require is_best_within(person, share, one), is_best_within(person, share, other)
  claim one == other
}
