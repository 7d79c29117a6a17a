// Lemmas about the ladder's rungs, its selections and hidden people.
part of ladder

proof fn rungs_of_a_person_are_in_order(ladder: Ladder, at: Int) {
  require 0 <= at < ladder.rungs.size

  spec upgrade = ladder.rungs[at].upgrade
  claim every i, other in ladder.rungs {
    if other.upgrade.who == upgrade.who { (i <= at) == (other.upgrade.quality <= upgrade.quality) }
  }

  claim upgrade.quality == 1 or any i in 0..at {
    ladder.rungs[i].upgrade.who == upgrade.who
      and ladder.rungs[i].upgrade.quality == upgrade.quality - 1
  }

  prove every i, other in ladder.rungs {
    if other.upgrade.who == upgrade.who { (i <= at) == (other.upgrade.quality <= upgrade.quality) }
  } by {
    lower_ranks_first(ladder.call, upgrade, other.upgrade)
  }

  if upgrade.quality > 1 {
    prove is_useful(ladder.call, Upgrade { who: upgrade.who, quality: upgrade.quality - 1 })
  }
}

proof fn lower_ranks_first(call: Call, low: Upgrade, high: Upgrade) {
  require is_useful(call, low), is_useful(call, high)
  claim if low.who == high.who and low.quality < high.quality { rank(call, low) < rank(call, high) }
}

proof fn earlier_upgrades_are_made(ladder: Ladder, bandwidth: Kbps, early: Upgrade, late: Upgrade) {
  require is_useful(ladder.call, early), is_useful(ladder.call, late)

  spec chosen = ladder.select(bandwidth)
  claim if rank(ladder.call, early) < rank(ladder.call, late) and chosen[late.who] >= late.quality {
    chosen[early.who] >= early.quality
  }
}

proof fn a_rung_arrives_at_its_speed(ladder: Ladder, at: Int) {
  require 0 <= at < ladder.rungs.size

  spec rung = ladder.rungs[at]
  claim arrives_at(ladder, rung.upgrade.who, rung.upgrade.quality, rung.from_kbps)

  prove ladder.rungs[0].from_kbps >= 1
}

// Says whether an upgrade in a whole call and one in its visible part do the same for one person.
spec fn is_same_upgrade(whole: Call, in_whole: Upgrade, in_visible: Upgrade) -> Bool {
  in_visible.who == place(whole, in_whole.who) and in_visible.quality == in_whole.quality
}

proof fn ranks_match(
  whole: Call,
  visible: Call,
  one: Upgrade,
  other: Upgrade,
  one_visible: Upgrade,
  other_visible: Upgrade,
) {
  require is_visible_part(visible, whole), is_useful(whole, one), is_useful(whole, other)
  require is_same_upgrade(whole, one, one_visible), is_same_upgrade(whole, other, other_visible)
  claim is_useful(visible, one_visible) and is_useful(visible, other_visible)
  claim (rank(whole, one) < rank(whole, other))
    == (rank(visible, one_visible) < rank(visible, other_visible))

  // A tie goes to whoever is earlier in the call, and either of the two may be.
  places_ascend(whole, one.who, other.who)
  places_ascend(whole, other.who, one.who)
}

// Both ladders have the same upgrades, sorted by ranks that agree, so they have the same rungs.
proof fn first_rungs_match(whole: Ladder, visible: Ladder, count: Size) {
  require is_visible_part(visible.call, whole.call), count <= whole.rungs.size
  claim count <= visible.rungs.size and every at in 0..count {
    is_same_upgrade(whole.call, whole.rungs[at].upgrade, visible.rungs[at].upgrade)
      and whole.rungs[at].from_kbps == visible.rungs[at].from_kbps
  }

  if count > 0 {
    first_rungs_match(whole, visible, count - 1)
    next_upgrades_match(whole, visible, count - 1)
  }
}

proof fn next_upgrades_match(whole: Ladder, visible: Ladder, at: Size) {
  require is_visible_part(visible.call, whole.call), at < whole.rungs.size, at <= visible.rungs.size
  require every i in 0..at {
    is_same_upgrade(whole.call, whole.rungs[i].upgrade, visible.rungs[i].upgrade)
  }

  claim at < visible.rungs.size
    and is_same_upgrade(whole.call, whole.rungs[at].upgrade, visible.rungs[at].upgrade)

  // The whole call's next upgrade is somewhere on the other ladder, and not among those that match.
  spec next = whole.rungs[at].upgrade
  prove is_visible_at(whole.call, next.who)
  spec moved = Upgrade { who: place(whole.call, next.who), quality: next.quality }
  prove is_useful(visible.call, moved)
  prove every i in 0..at { visible.rungs[i].upgrade != moved } by {
    ranks_match(
      whole.call,
      visible.call,
      whole.rungs[i].upgrade,
      next,
      visible.rungs[i].upgrade,
      moved,
    )
  }

  // The same goes for the other ladder's next upgrade, so neither ranks before the other.
  spec rival = visible.rungs[at].upgrade
  prove rank(visible.call, rival) <= rank(visible.call, moved)
  prove every who in 0..whole.call.people.size {
    if is_visible_at(whole.call, who) and place(whole.call, who) == rival.who { rival == moved }
  } by {
    spec original = Upgrade { who, quality: rival.quality }
    prove is_useful(whole.call, original)
    prove rank(whole.call, next) <= rank(whole.call, original)

    // Each ranks no later than the other, so they're the same upgrade.
    ranks_match(whole.call, visible.call, original, next, rival, moved)
  }
}

pub proof fn selection_holds(ladder: Ladder, from: Kbps, bandwidth: Kbps) {
  require from <= bandwidth <= ladder.holds_until(from)
  claim ladder.select(bandwidth) == ladder.select(from)

  spec low = ladder.select(from)
  spec high = ladder.select(bandwidth)
  prove every who in 0..low.size { low[who] == high[who] } by {
    more_bandwidth_never_lowers_quality(ladder, from, bandwidth, who)
    if high[who] > 0 {
      prove is_useful(ladder.call, Upgrade { who, quality: high[who] })
    }
  }
}
