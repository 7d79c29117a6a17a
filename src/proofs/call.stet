// Lemmas about what a selection costs.
part of call

pub spec fn cost_of_first(call: Call, selection: [Quality], count: Int) -> Int {
  range_list(0, count).sum(who => cost_of(call, selection, who))
}

pub proof fn more_video_costs_more(call: Call, less: Selection, more: Selection) {
  require call.offers(less), call.offers(more), less != more
  require every who in 0..call.people.size { less[who] <= more[who] }
  claim video_cost(call, less) < video_cost(call, more)

  first_people_cost_more(call, less, more, call.people.size)
}

proof fn first_people_cost_more(call: Call, less: Selection, more: Selection, count: Size) {
  require call.offers(less), call.offers(more), count <= call.people.size
  require every who in 0..call.people.size { less[who] <= more[who] }
  claim cost_of_first(call, less, count) <= cost_of_first(call, more, count)
  claim if any who in 0..count { less[who] != more[who] } {
    cost_of_first(call, less, count) < cost_of_first(call, more, count)
  }

  if count > 0 {
    first_people_cost_more(call, less, more, count - 1)
    prove cost_of(call, less, count - 1) <= cost_of(call, more, count - 1)
  }
}
