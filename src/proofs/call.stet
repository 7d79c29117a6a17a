// Lemmas about what a selection costs, and about where the visible people are.
part of call

pub spec fn cost_of_first(call: Call, selection: [Quality], count: Int) -> Int {
  range_list(0, count).sum(who => cost_of(call, selection, who))
}

pub proof fn more_video_costs_more(call: Call, less: Selection, more: Selection) {
  require call.offers(less), call.offers(more), less != more
  require every who in 0..call.people.size { less[who] <= more[who] }
  claim video_cost(call, less) < video_cost(call, more)

  first_people_cost_more(call, less, more, call.people.size)
}

proof fn first_people_cost_more(call: Call, less: Selection, more: Selection, count: Size) {
  require call.offers(less), call.offers(more), count <= call.people.size
  require every who in 0..call.people.size { less[who] <= more[who] }
  claim cost_of_first(call, less, count) <= cost_of_first(call, more, count)
  claim if any who in 0..count { less[who] != more[who] } {
    cost_of_first(call, less, count) < cost_of_first(call, more, count)
  }

  if count > 0 {
    first_people_cost_more(call, less, more, count - 1)
    prove cost_of(call, less, count - 1) <= cost_of(call, more, count - 1)
  }
}

proof fn visible_people_have_places(call: Call, count: Size) {
  require count <= call.people.size

  spec visible = call.people[..count].filter(person => person.tile is not :hidden)
  claim visible.size == place(call, count)
  claim every who in 0..count {
    if is_visible_at(call, who) {
      0 <= place(call, who) < visible.size and visible[place(call, who)] == call.people[who]
    }
  }

  claim every at in 0..visible.size {
    any who in 0..count { is_visible_at(call, who) and place(call, who) == at }
  }

  if count > 0 { visible_people_have_places(call, count - 1) }
}

pub proof fn places_ascend(call: Call, early: Int, late: Int) {
  claim if is_visible_at(call, early) and early < late { place(call, early) < place(call, late) }
}

pub proof fn the_same_video_costs_the_same(
  whole: Call,
  of_whole: Selection,
  visible: Call,
  of_visible: Selection,
  count: Size,
) {
  require is_visible_part(visible, whole), is_same_video(whole, of_whole, visible, of_visible)
  require count <= whole.people.size
  claim cost_of_first(whole, of_whole, count)
    == cost_of_first(visible, of_visible, place(whole, count))

  if count > 0 {
    the_same_video_costs_the_same(whole, of_whole, visible, of_visible, count - 1)
  }
}

pub proof fn one_change_changes_one_cost(
  call: Call,
  selection: [Quality],
  who: Size,
  quality: Quality,
) {
  require who < selection.size, selection.size == call.people.size

  spec changed = selection.with_item_at(who, quality)
  claim video_cost(call, changed) - stream_cost(call.people[who], quality)
    == video_cost(call, selection) - stream_cost(call.people[who], selection[who])
}
