// Finds the speed from which the ladder, and the old formula, meet each person's need.
import ./call { Bitrate, Call, Kbps, Selection, max_kbps }
import ./ladder { Ladder, arrives_at, best_useful }
import ./legacy { gives }

// Each speed is the lowest from which that way of choosing goes on meeting the need of the person
// at index `who`. It's none if the need is unmet at the highest speed.
pub data Need { who: Size, ladder_from: Bitrate?, formula_from: Bitrate? }

spec fn last_unmet(from: Bitrate?) -> Int {
  if from is some(kbps) { kbps - 1 } else { max_kbps }
}

// The need is unmet just below each of its speeds, and met at all speeds from there up.
pub spec fn has_exact_speeds(ladder: Ladder, need: Need) -> Bool {
  person = ladder.call.people.get(need.who) else return false
  needed = person.needed_quality()
  (every bandwidth in 0..=max_kbps {
    (ladder.select(bandwidth)[need.who] >= needed) == (bandwidth > last_unmet(need.ladder_from))
  })
    and every bandwidth in last_unmet(need.formula_from)..=max_kbps {
      gives(ladder.call, bandwidth, person, needed) == (bandwidth > last_unmet(need.formula_from))
    }
}

// Each person who has a need is listed once, in the call's order, and nobody else is.
pub spec fn lists_every_need(call: Call, needs: [Need]) -> Bool {
  (every at in 1..needs.size { needs[at - 1].who < needs[at].who })
    and every who, person in call.people {
      (any need in needs { need.who == who }) == (person.needed_quality() > 0)
    }
}

pub fn find(ladder: Ladder) -> List<Need> {
  claim lists_every_need(ladder.call, result)
  claim every need in result { has_exact_speeds(ladder, need) }

  needed: Selection = ladder.call.people.map(person => person.needed_quality())
  by_ladder = ladder.speeds_for(needed)
  by_formula = legacy.speeds_for(ladder.call, needed)
  var found = List<Need>()
  for who, quality in needed {
    if quality == 0 { continue }
    need = Need {
      who,
      ladder_from: Bitrate.of(by_ladder[who]),
      formula_from: Bitrate.of(by_formula[who]),
    }

    prove quality <= best_useful(ladder.call.people[who])
    prove arrives_at(ladder, who, quality, by_ladder[who])
    prove has_exact_speeds(ladder, need)
    found.push(need)
  }

  legacy.check_at(ladder.call, speeds_to_check(found))
  found
}

// The old formula's speeds come from its description, so the C function is checked at each of them,
// at the one below it and at the highest. A speed that several people share is checked once.
fn speeds_to_check(needs: [Need]) -> Set<Kbps> {
  var speeds = Set<Kbps>()
  for need in needs {
    speeds.add(max_kbps)
    if need.formula_from is some(kbps) { speeds.extend([kbps - 1, kbps]) }
  }

  speeds
}
