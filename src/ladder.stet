// The new formula. Every upgrade that a viewer could use is put in one order, which doesn't depend
// on the bandwidth, and the viewer gets upgrades from the start of it until one doesn't fit.
import ./call { Call, Kbps, Person, Quality, Role, Selection, max_kbps }

// Raises the person at index `who` to `quality`, from the one below it.
pub data Upgrade { who: Size, quality: Quality }

// `needs_kbps` pays for the audio, this upgrade and all that come before it.
pub data Rung { upgrade: Upgrade, needs_kbps: Int }

pub type Ladder { pub readonly call: Call, pub readonly rungs: List<Rung> }

// The best quality that's worth sending. Once a level fills the tile, a taller one adds nothing.
pub fn best_useful(person: Person) -> Quality {
  :height(tile) = person.tile else return 0
  filling = person.levels.first_where(level => level.height >= tile) else return person.levels.size
  person.levels.find_where(level => level.height > filling.height) else person.levels.size
}

table precedence(role: Role) -> Int {
  :screen   => 0
  :speaker  => 1
  :listener => 2
}

// How many rows of pixels the person's tile lacks at this quality.
fn shortfall(person: Person, quality: Quality) -> Int {
  :height(tile) = person.tile else return 0
  if quality == 0 { tile } else { tile - person.levels[quality - 1].height }
}

// Upgrades are made in ascending order of this key. Everyone's lowest level comes before anyone's
// second. Within each of those two stages screens go first, then speakers, and within a role the
// tile that lacks the most pixels.
fn rank(call: Call, upgrade: Upgrade) -> (Int, Int, Int, Int, Int) {
  person = call.people[upgrade.who]
  stage = if upgrade.quality == 1 { 0 } else { 1 }
  lacking = shortfall(person, upgrade.quality - 1)
  (stage, precedence(person.role), -lacking, upgrade.who, upgrade.quality)
}

fn ordered_upgrades(call: Call) -> List<Upgrade> {
  var upgrades = List<Upgrade>()
  for who, person in call.people {
    for below in 0..best_useful(person) { upgrades.push(Upgrade { who, quality: below + 1 }) }
  }

  upgrades.sort_by(upgrade => rank(call, upgrade))
  upgrades
}

pub fn Ladder.new(call: Call) -> Ladder {
  var rungs = List<Rung>(), needs_kbps: Int = call.audio_kbps
  for upgrade in ordered_upgrades(call) {
    person = call.people[upgrade.who]
    needs_kbps += person.kbps_at(upgrade.quality) - person.kbps_at(upgrade.quality - 1)
    rungs.push(Rung { upgrade, needs_kbps })
  }

  Ladder { call, rungs }
}

pub fn Ladder.select(self, bandwidth: Kbps) -> Selection {
  var selection: Selection = List.filled(@call.people.size, 0)
  for rung in @rungs {
    // Skipping to a cheaper rung would use more of the bandwidth, but a faster connection would
    // then have to give that rung up to pay for this one.
    if rung.needs_kbps > bandwidth { break }
    selection[rung.upgrade.who] = rung.upgrade.quality
  }

  selection
}

// Returns the highest speed at which the selection is still the one that's made at `bandwidth`.
pub fn Ladder.holds_until(self, bandwidth: Kbps) -> Kbps {
  next = @rungs.first_where(rung => rung.needs_kbps > bandwidth) else return max_kbps
  min(next.needs_kbps - 1, max_kbps)
}
