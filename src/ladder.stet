// The new formula. Every upgrade that a viewer could use is put in one order, which doesn't depend
// on the bandwidth, and the viewer gets upgrades from the start of it until one doesn't fit.
//
// `rank` gives that order, by the four rules in README.md. `stages_go_in_order` proves that every
// selection follows the first two, and `the_neediest_tile_goes_first` the other two.
import ./call {
  Call, Kbps, Person, Quality, Role, Selection, is_same_video, is_visible_at, is_visible_part,
  max_kbps, one_change_changes_one_cost, place, places_ascend, stream_cost, video_cost,
}

part proofs/ladder

// Raises the person at index `who` to `quality`, from the one below it.
pub data Upgrade { who: Size, quality: Quality }

// The viewer gets the upgrade at `from_kbps` and above. That speed pays for the audio, this upgrade
// and all that come before it.
pub data Rung { upgrade: Upgrade, from_kbps: Int }

pub type Ladder { pub readonly call: Call, pub readonly rungs: List<Rung> }
  // The rungs are all the useful upgrades, in order of rank, and each adds its own cost.
  claim every rung in @rungs { is_useful(@call, rung.upgrade) }
  claim every upgrade: Upgrade {
    if is_useful(@call, upgrade) {
      any rung in @rungs { rung.upgrade == upgrade }
    }
  }
  claim every j in 0..@rungs.size {
    every i in 0..j {
      rank(@call, @rungs[i].upgrade) < rank(@call, @rungs[j].upgrade)
        and @rungs[i].from_kbps < @rungs[j].from_kbps
    }
  }
  claim every at, rung in @rungs {
    rung.from_kbps == paid_before(@call, @rungs, at) + extra_cost(@call, rung.upgrade)
  }

spec fn is_useful(call: Call, upgrade: Upgrade) -> Bool {
  upgrade.who < call.people.size and 1 <= upgrade.quality <= best_useful(call.people[upgrade.who])
}

spec fn extra_cost(call: Call, upgrade: Upgrade) -> Int {
  person = call.people.get(upgrade.who) else return 0
  stream_cost(person, upgrade.quality) - stream_cost(person, upgrade.quality - 1)
}

spec fn paid_before(call: Call, rungs: [Rung], at: Int) -> Int {
  if 1 <= at <= rungs.size { rungs[at - 1].from_kbps } else { call.audio_kbps }
}

// The best quality that's worth sending. Once a level fills the tile, a taller one adds nothing.
pub fn best_useful(person: Person) -> Quality {
  claim result <= person.levels.size
  claim if person.tile is :hidden { result == 0 }
  claim if person.tile is :height(rows) {
    every at, level in person.levels {
      (at < result)
        == every other in person.levels { other.height < rows or other.height >= level.height }
    }
  }

  :height(tile) = person.tile else return 0
  filling = person.levels.first_where(level => level.height >= tile) else return person.levels.size
  person.levels.find_where(level => level.height > filling.height) else person.levels.size
}

table precedence(role: Role) -> Int {
  :screen   => 0
  :speaker  => 1
  :listener => 2
}

// How many rows of pixels the person's tile lacks at this quality.
fn shortfall(person: Person, quality: Quality) -> Int {
  :height(tile) = person.tile else return 0
  if quality == 0 { tile } else { tile - person.levels[quality - 1].height }
}

// The stage of the ladder that raises a person to this quality. Screens, speakers and those with a
// need get video in stage 1, and needs are met in stage 2. The other listeners get video in stage
// 3, and stage 4 has the rest.
fn stage(person: Person, quality: Quality) -> Int {
  needed = person.needed_quality()
  if quality == 1 {
    return if person.role != :listener or needed > 0 { 1 } else { 3 }
  }

  if quality <= needed { 2 } else { 4 }
}

// Upgrades are made in ascending order of this key, so each rule breaks the ties of the last.
fn rank(call: Call, upgrade: Upgrade) -> (Int, Int, Int, Int, Int) {
  require upgrade.who < call.people.size
  require 1 <= upgrade.quality <= call.people[upgrade.who].levels.size
  claim never panics

  person = call.people[upgrade.who]
  (
    stage(person, upgrade.quality),           // Rule 1: the stages go in order.
    precedence(person.role),                  // Rule 2: screens, then speakers, then listeners.
    -shortfall(person, upgrade.quality - 1),  // Rule 3: the tile that lacks the most rows is first.
    upgrade.who,                              // Rule 4: people go in the file's order.
    upgrade.quality,                          // One person's levels go from the lowest up.
  )
}

fn ordered_upgrades(call: Call) -> List<Upgrade> {
  claim every upgrade in result { is_useful(call, upgrade) }
  claim every upgrade: Upgrade {
    if is_useful(call, upgrade) { result.has(upgrade) }
  }

  claim every j in 0..result.size {
    every i in 0..j { rank(call, result[i]) < rank(call, result[j]) }
  }

  var upgrades = List<Upgrade>()
  for who, person in call.people {
    invariant every j in 0..upgrades.size {
      every i in 0..j { upgrades[i] != upgrades[j] }
    }

    for below in 0..best_useful(person) {
      invariant every upgrade in upgrades {
        is_useful(call, upgrade) and (upgrade.who, upgrade.quality) <= (who, below)
      }

      invariant every upgrade: Upgrade {
        if is_useful(call, upgrade) and (upgrade.who, upgrade.quality) <= (who, below) {
          upgrades.has(upgrade)
        }
      }

      upgrades.push(Upgrade { who, quality: below + 1 })
    }
  }

  upgrades.sort_by(upgrade => rank(call, upgrade))
  upgrades
}

pub fn Ladder.new(call: Call) -> Ladder {
  claim result.call == call

  var rungs = List<Rung>(), from_kbps: Int = call.audio_kbps
  upgrades = ordered_upgrades(call)
  for at, upgrade in upgrades {
    invariant rungs.size == at and every i in 0..at { rungs[i].upgrade == upgrades[i] }
    invariant from_kbps == paid_before(call, rungs, at)

    person = call.people[upgrade.who]
    from_kbps += person.kbps_at(upgrade.quality) - person.kbps_at(upgrade.quality - 1)
    rungs.push(Rung { upgrade, from_kbps: from_kbps })
  }

  Ladder { call, rungs }
}

pub fn Ladder.select(self, bandwidth: Kbps) -> Selection {
  // The video fits in what the audio leaves.
  claim video_cost(@call, result) <= max(bandwidth - @call.audio_kbps, 0)
  claim if bandwidth <= @call.audio_kbps {
    every quality in result { quality == 0 }
  }

  // Nobody gets a level that they don't send or that's too tall, and a hidden person gets none.
  claim result.size == @call.people.size
  claim every who, person in @call.people {
    result[who] <= person.levels.size and result[who] <= best_useful(person)
  }

  claim every who, person in @call.people {
    if person.tile is :hidden { result[who] == 0 }
  }

  // Someone is held back only if the next upgrade really doesn't fit.
  claim (every who, person in @call.people { result[who] == best_useful(person) })
    or any rung in @rungs {
      result[rung.upgrade.who] == rung.upgrade.quality - 1
        and @call.audio_kbps + video_cost(@call, result) + extra_cost(@call, rung.upgrade)
          > bandwidth
    }

  // Each upgrade arrives at exactly the speed on its rung.
  claim every rung in @rungs {
    (result[rung.upgrade.who] >= rung.upgrade.quality) == (rung.from_kbps <= bandwidth)
  }

  var selection: Selection = List.filled(@call.people.size, 0)
  for at, rung in @rungs {
    invariant every who, person in @call.people { selection[who] <= best_useful(person) }
    invariant every i, other in @rungs {
      (selection[other.upgrade.who] >= other.upgrade.quality) == (i < at)
    }

    invariant @call.audio_kbps + video_cost(@call, selection) == paid_before(@call, @rungs, at)

    proof rungs_of_a_person_are_in_order(self, at)

    // Skipping to a cheaper rung would use more of the bandwidth, but a faster connection would
    // then have to give that rung up to pay for this one.
    if rung.from_kbps > bandwidth { return selection }
    proof one_change_changes_one_cost(@call, selection, rung.upgrade.who, rung.upgrade.quality)
    selection[rung.upgrade.who] = rung.upgrade.quality
  }

  prove every who, person in @call.people { selection[who] == best_useful(person) } by {
    if best_useful(person) > 0 {
      prove is_useful(@call, Upgrade { who, quality: best_useful(person) })
    }
  }

  selection
}

// Returns the highest speed at which the selection is still the one that's made at `bandwidth`.
pub fn Ladder.holds_until(self, bandwidth: Kbps) -> Kbps {
  claim result >= bandwidth
  claim every rung in @rungs { rung.from_kbps <= bandwidth or rung.from_kbps > result }

  next = @rungs.first_where(rung => rung.from_kbps > bandwidth) else return max_kbps
  min(next.from_kbps - 1, max_kbps)
}

// Says whether the person gets this quality, or a higher one, at just the speeds from `from` up.
pub spec fn arrives_at(ladder: Ladder, who: Int, quality: Int, from: Int) -> Bool {
  0 <= who < ladder.call.people.size and from >= 1 and every bandwidth in 0..=max_kbps {
    (ladder.select(bandwidth)[who] >= quality) == (bandwidth >= from)
  }
}

// Returns, for each person who wants video, the speed from which they get the quality that's
// wanted. It may be above the highest speed.
pub fn Ladder.speeds_for(self, wanted: [Quality]) -> List<Int> {
  require wanted.size == @call.people.size
  claim result.size == wanted.size
  claim every who, person in @call.people {
    if 1 <= wanted[who] <= best_useful(person) { arrives_at(self, who, wanted[who], result[who]) }
  }

  var speeds = List.filled(wanted.size, 0)
  for at, rung in @rungs {
    invariant every earlier in @rungs[..at] {
      if earlier.upgrade.quality == wanted[earlier.upgrade.who] {
        arrives_at(self, earlier.upgrade.who, earlier.upgrade.quality, speeds[earlier.upgrade.who])
      }
    }

    proof a_rung_arrives_at_its_speed(self, at)
    Upgrade { who, quality } = rung.upgrade
    if quality == wanted[who] { speeds[who] = rung.from_kbps }
  }

  prove every who, person in @call.people {
    if 1 <= wanted[who] <= best_useful(person) { arrives_at(self, who, wanted[who], speeds[who]) }
  } by {
    if 1 <= wanted[who] <= best_useful(person) {
      prove is_useful(@call, Upgrade { who, quality: wanted[who] })
    }
  }

  speeds
}

pub proof fn more_bandwidth_never_lowers_quality(
  ladder: Ladder,
  slow: Kbps,
  fast: Kbps,
  who: Size,
) {
  require slow <= fast, who < ladder.call.people.size
  claim ladder.select(slow)[who] <= ladder.select(fast)[who]

  spec quality = ladder.select(slow)[who]
  if quality > 0 { prove is_useful(ladder.call, Upgrade { who, quality }) }
}

spec fn outranks(one: Role, other: Role) -> Bool {
  (one == :screen and other != :screen) or (one == :speaker and other == :listener)
}

spec fn is_listener_without_need(person: Person) -> Bool {
  person.role == :listener and person.needed_quality() == 0
}

// It's for claims, so it doesn't call `stage`.
spec fn due_stage(person: Person, quality: Int) -> Int {
  if quality > max(person.needed_quality(), 1) { return 4 }
  if is_listener_without_need(person) { return 3 }
  if quality > 1 { 2 } else { 1 }
}

// Rules 1 and 2 of the order, for any person who's waiting for an upgrade and any who has video.
pub proof fn stages_go_in_order(ladder: Ladder, bandwidth: Kbps, waiting: Size, served: Size) {
  require waiting < ladder.call.people.size, served < ladder.call.people.size

  spec chosen = ladder.select(bandwidth)
  spec people = ladder.call.people
  spec is_passed_over = chosen[waiting] < best_useful(people[waiting]) and chosen[served] >= 1
  spec awaited = due_stage(people[waiting], chosen[waiting] + 1)
  spec reached = due_stage(people[served], chosen[served])

  // Rule 1: nobody has an upgrade from a later stage than one that's awaited.
  claim if is_passed_over { reached <= awaited }

  // Rule 2: within a stage, nobody is served while a more important role waits.
  claim if is_passed_over and reached == awaited {
    not outranks(people[waiting].role, people[served].role)
  }

  if is_passed_over {
    earlier_upgrades_are_made(
      ladder,
      bandwidth,
      Upgrade { who: waiting, quality: chosen[waiting] + 1 },
      Upgrade { who: served, quality: chosen[served] },
    )
  }
}

// It's for claims, so it doesn't call `shortfall`.
spec fn rows_lacking(person: Person, quality: Int) -> Int {
  :height(tile) = person.tile else return 0
  if 1 <= quality <= person.levels.size { tile - person.levels[quality - 1].height } else { tile }
}

// Rules 3 and 4 of the order, for two people of one role. One is waiting for an upgrade, and the
// other got their latest in that same stage.
pub proof fn the_neediest_tile_goes_first(
  ladder: Ladder,
  bandwidth: Kbps,
  waiting: Size,
  served: Size,
) {
  require waiting < ladder.call.people.size, served < ladder.call.people.size, waiting != served
  require ladder.call.people[waiting].role == ladder.call.people[served].role

  spec chosen = ladder.select(bandwidth)
  spec is_passed_over = chosen[waiting] < best_useful(ladder.call.people[waiting])
    and chosen[served] >= 1
    and due_stage(ladder.call.people[waiting], chosen[waiting] + 1)
      == due_stage(ladder.call.people[served], chosen[served])
  spec lacks = rows_lacking(ladder.call.people[waiting], chosen[waiting])
  spec lacked = rows_lacking(ladder.call.people[served], chosen[served] - 1)

  // Rule 3: whoever was served lacked at least as many rows of pixels.
  claim if is_passed_over { lacked >= lacks }

  // Rule 4: if they lacked just as many, they're earlier in the file.
  claim if is_passed_over and lacked == lacks { served < waiting }

  if is_passed_over {
    earlier_upgrades_are_made(
      ladder,
      bandwidth,
      Upgrade { who: waiting, quality: chosen[waiting] + 1 },
      Upgrade { who: served, quality: chosen[served] },
    )
  }
}

// While one person's need is unmet, nothing is spent on anyone that could wait.
pub proof fn needs_come_first(ladder: Ladder, bandwidth: Kbps, unmet: Size, other: Size) {
  require unmet < ladder.call.people.size, other < ladder.call.people.size

  spec chosen = ladder.select(bandwidth)
  spec needed = ladder.call.people[unmet].needed_quality()
  spec person = ladder.call.people[other]
  claim if chosen[unmet] < needed {
    if person.needed_quality() > 0 {
      chosen[other] <= person.needed_quality()
    } else if person.role == :listener {
      chosen[other] == 0
    } else {
      chosen[other] <= 1
    }
  }

  if needed >= 1 and chosen[other] >= 1 {
    earlier_upgrades_are_made(
      ladder,
      bandwidth,
      Upgrade { who: unmet, quality: needed },
      Upgrade { who: other, quality: chosen[other] },
    )
  }
}

// Leaving out the hidden people doesn't change what the ladder gives anyone else.
pub proof fn the_ladder_ignores_hidden_people(whole: Ladder, visible: Ladder, bandwidth: Kbps) {
  require is_visible_part(visible.call, whole.call)
  claim is_same_video(whole.call, whole.select(bandwidth), visible.call, visible.select(bandwidth))

  first_rungs_match(whole, visible, whole.rungs.size)
  spec of_whole = whole.select(bandwidth)
  spec of_visible = visible.select(bandwidth)
  prove every who in 0..of_whole.size {
    if is_visible_at(whole.call, who) { of_visible[place(whole.call, who)] == of_whole[who] }
  } by {
    spec quality = max(of_visible[place(whole.call, who)], of_whole[who])
    if quality > 0 { prove is_useful(whole.call, Upgrade { who, quality }) }
  }
}
