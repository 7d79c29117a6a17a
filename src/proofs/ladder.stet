// Lemmas that the ladder's proofs use.
part of ladder

proof fn rungs_of_a_person_are_in_order(ladder: Ladder, at: Int) {
  require 0 <= at < ladder.rungs.size

  spec upgrade = ladder.rungs[at].upgrade
  claim every i, other in ladder.rungs {
    if other.upgrade.who == upgrade.who { (i <= at) == (other.upgrade.quality <= upgrade.quality) }
  }

  claim upgrade.quality == 1 or any i in 0..at {
    ladder.rungs[i].upgrade.who == upgrade.who
      and ladder.rungs[i].upgrade.quality == upgrade.quality - 1
  }

  prove every i, other in ladder.rungs {
    if other.upgrade.who == upgrade.who { (i <= at) == (other.upgrade.quality <= upgrade.quality) }
  } by {
    lower_ranks_first(ladder.call, upgrade, other.upgrade)
  }

  if upgrade.quality > 1 {
    prove is_useful(ladder.call, Upgrade { who: upgrade.who, quality: upgrade.quality - 1 })
  }
}

proof fn lower_ranks_first(call: Call, low: Upgrade, high: Upgrade) {
  require is_useful(call, low), is_useful(call, high)
  claim if low.who == high.who and low.quality < high.quality { rank(call, low) < rank(call, high) }
}

proof fn earlier_upgrades_are_made(ladder: Ladder, bandwidth: Kbps, early: Upgrade, late: Upgrade) {
  require is_useful(ladder.call, early), is_useful(ladder.call, late)

  spec chosen = ladder.select(bandwidth)
  claim if rank(ladder.call, early) < rank(ladder.call, late) and chosen[late.who] >= late.quality {
    chosen[early.who] >= early.quality
  }
}

proof fn a_rung_arrives_at_its_speed(ladder: Ladder, at: Int) {
  require 0 <= at < ladder.rungs.size

  spec rung = ladder.rungs[at]
  claim arrives_at(ladder, rung.upgrade.who, rung.upgrade.quality, rung.needs_kbps)

  prove ladder.rungs[0].needs_kbps >= 1
}
