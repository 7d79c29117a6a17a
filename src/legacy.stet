// The media team's old formula. legacy.c answers the port, by calling c/equal_share.c.
import ./call {
  Call, Kbps, Person, Quality, Selection, cost_of, cost_of_first, is_same_video, is_visible_at,
  is_visible_part, place, max_kbps, video_cost,
}

part proofs/legacy

pub data Stream { is_visible: Bool, level_kbps: List<u32> }

pub port Legacy {
  // Returns a quality for each stream.
  divide(bandwidth_kbps: u32, audio_kbps: u32, streams: [Stream]) readonly -> List<u32>
}

// Says whether this is the old formula's selection. Nothing can be proved of the C code, so proofs
// are about this description of it, and `select` checks each of its answers.
pub spec fn is_equal_share(call: Call, bandwidth: Int, selection: [Quality]) -> Bool {
  selection.size == call.people.size and every who, person in call.people {
    is_best_within(person, equal_share(call, bandwidth), selection[who])
  }
}

spec fn equal_share(call: Call, bandwidth: Int) -> Int {
  left = bandwidth - call.audio_kbps
  wrapped = if left < 0 { left + (1 << 32) } else { left }
  shares = call.people.count(person => person.tile is not :hidden)
  if shares == 0 { 0 } else { wrapped / shares }
}

spec fn is_best_within(person: Person, share: Int, quality: Int) -> Bool {
  if person.tile is :hidden { return quality == 0 }
  0 <= quality <= person.levels.size
    and every at, level in person.levels { (at < quality) == (level.kbps <= share) }
}

// Says whether the old formula gives one of the call's people this quality or a higher one.
pub spec fn gives(call: Call, bandwidth: Int, person: Person, quality: Int) -> Bool {
  best_within(person, equal_share(call, bandwidth)) >= quality
}

fn shares_equally(call: Call, bandwidth: Kbps, selection: [Quality]) -> Bool {
  require call.offers(selection)
  claim result == is_equal_share(call, bandwidth, selection)

  left = u32(bandwidth) -% u32(call.audio_kbps)
  shares = call.visible_count()
  share = if shares == 0 { 0 } else { Int(left) / shares }
  for who, person in call.people {
    if selection[who] != best_within(person, share) { return false }
  }

  true
}

fn best_within(person: Person, share: Int) -> Quality {
  claim is_best_within(person, share, result)

  if not person.is_visible() { return 0 }
  person.levels.find_where(level => level.kbps > share) else person.levels.size
}

// Asks the C function what it would send at this bandwidth.
pub fn select(call: Call, bandwidth: Kbps) -> Selection {
  claim call.offers(result)
  claim is_equal_share(call, bandwidth, result)

  streams = call.people.map(person => Stream {
    is_visible: person.is_visible(),
    level_kbps: person.levels.map(level => u32(level.kbps)),
  })

  answer = Legacy.divide(u32(bandwidth), u32(call.audio_kbps), streams)
  selection: Selection = answer.map(quality => Quality(quality))
  if not call.offers(selection) { panic("the C function chose a level that nobody sends") }

  // `compare` and `needs` ask about only some speeds, and infer the rest from the description. If
  // the C function had some other formula, their ranges and speeds would be wrong.
  if not shares_equally(call, bandwidth, selection) { panic("the C function didn't share equally") }
  selection
}

// Panics unless the C function follows the description at each of these speeds. An answer takes
// time for everyone that it's about, so hidden people are left out.
pub fn check_at(call: Call, speeds: Set<Kbps>) {
  visible = call.without_hidden()
  for bandwidth in speeds { _ = select(visible, bandwidth) }
}

// Returns, for each person who wants video, the speed from which they go on getting the quality
// that's wanted. It may be above the highest speed. This is worked out from the description, and
// doesn't ask the C function.
pub fn speeds_for(call: Call, wanted: [Quality]) -> List<Int> {
  require call.offers(wanted)
  claim result.size == wanted.size
  claim every who, person in call.people {
    if wanted[who] > 0 and person.tile is not :hidden {
      result[who] > call.audio_kbps and every bandwidth in call.audio_kbps..=max_kbps {
        gives(call, bandwidth, person, wanted[who]) == (bandwidth >= result[who])
      }
    }
  }

  shares = call.visible_count()
  List.filled_by(wanted.size, who => {
    call.audio_kbps + shares * call.people[who].kbps_at(wanted[who])
  })
}

// Leaving out the hidden people doesn't change what the old formula gives anyone else.
pub proof fn the_formula_ignores_hidden_people(
  whole: Call,
  visible: Call,
  bandwidth: Int,
  of_whole: Selection,
  of_visible: Selection,
) {
  require is_visible_part(visible, whole)

  spec is_same = is_same_video(whole, of_whole, visible, of_visible)
  claim if is_equal_share(whole, bandwidth, of_whole) {
    is_same == is_equal_share(visible, bandwidth, of_visible)
  }

  claim if is_same and is_equal_share(visible, bandwidth, of_visible) {
    is_equal_share(whole, bandwidth, of_whole)
  }

  // Both calls have as many visible people, so the share is the same.
  prove every person in visible.people { person.tile is not :hidden }
  prove equal_share(whole, bandwidth) == equal_share(visible, bandwidth)
  if is_equal_share(whole, bandwidth, of_whole) and is_equal_share(visible, bandwidth, of_visible) {
    prove every who in 0..of_whole.size {
      if is_visible_at(whole, who) { of_visible[place(whole, who)] == of_whole[who] }
    } by {
      there_is_one_best(
        whole.people[who],
        equal_share(whole, bandwidth),
        of_whole[who],
        of_visible[place(whole, who)],
      )
    }
  }
}
