// A slow, plain version of the tool, written from README.md. It shares only types with the real
// one.
import ./call { Call, Person }

// The quality of a person's needed level, or none if they have no need.
fn need(person: Person) -> Int? {
  :height(tile) = person.tile else return none
  tallest = try person.levels.map(level => Int(level.height)).max()
  least = try [Int(try person.needs_height), tile, tallest].min()
  1 + try person.levels.find_where(level => level.height >= least)
}

pub fn is_unmet(person: Person, quality: Int) -> Bool {
  need(person) is some(needed) and quality < needed
}

// The stage of the next upgrade for someone who has this quality.
fn next_stage(person: Person, quality: Int) -> Int {
  if quality == 0 and (person.role is :screen | :speaker or need(person) is not none) { return 1 }
  if is_unmet(person, quality) { return 2 }
  if quality == 0 { 3 } else { 4 }
}

// Picks the next upgrade afresh at every step.
pub fn by_ladder(call: Call, bandwidth: Int) -> List<Int> {
  var qualities = List.filled(call.people.size, 0)
  loop {
    var wishes = List<(Int, Bool, Bool, Int, Int)>()
    for who, person in call.people {
      :height(tile) = person.tile else continue
      next = person.levels.get(qualities[who]) else continue
      if person.levels.any(level => tile <= level.height < next.height) { continue }
      has_video = qualities[who] > 0
      height = if has_video { person.levels[qualities[who] - 1].height } else { 0 }
      stage = next_stage(person, qualities[who])
      wishes.push((stage, person.role != :screen, person.role != :speaker, height - tile, who))
    }

    first = wishes.min() else return qualities
    var raised = copy qualities, total = Int(call.audio_kbps)
    raised[first.4] += 1
    for who, quality in raised {
      if quality > 0 { total += call.people[who].levels[quality - 1].kbps }
    }

    if total > bandwidth { return qualities }
    qualities = raised
  }
}

pub fn by_formula(call: Call, bandwidth: Int) -> List<Int> {
  left = (bandwidth - call.audio_kbps).floor_mod(1 << 32)
  visible = call.people.count(person => person.tile != :hidden)
  call.people.map(person => {
    Int(person.levels.count(level => person.tile != :hidden and level.kbps * visible <= left))
  })
}

fn cost(call: Call, qualities: [Int]) -> Int {
  var total = 0
  for who, quality in qualities {
    if quality > 0 { total += call.people[who].levels[quality - 1].kbps }
  }

  total
}

// Says whether a viewer who has this quality would see any gain from a higher one.
fn can_improve(person: Person, quality: Int) -> Bool {
  :height(tile) = person.tile else return false
  next = person.levels.get(quality) else return false
  not person.levels.any(level => tile <= level.height < next.height)
}

fn verdict(call: Call, bandwidth: Int, formula: [Int], ladder: [Int]) -> Text {
  var is_missed = false, is_worse = false, is_better = false
  for who, person in call.people {
    if is_unmet(person, formula[who]) and not is_unmet(person, ladder[who]) { is_missed = true }
    if formula[who] < ladder[who] { is_worse = true }
    if formula[who] > ladder[who] and can_improve(person, ladder[who]) { is_better = true }
  }

  if cost(call, formula) > max(bandwidth - call.audio_kbps, 0) {
    return "sends more than is left after audio"
  }

  if is_missed { return "misses a need that the ladder meets" }
  if is_worse { return "gives someone less than the ladder does" }
  if is_better {
    return "does better, with bandwidth that the ladder leaves unused"
  }

  "sends more than a tile can show"
}

fn video(person: Person, quality: Int) -> Text {
  level = person.levels.get(quality - 1) else return "no video"
  "{level.height}p at {level.kbps}"
}

// All that `compare` has to say about one speed. It's empty if the selections are the same there.
fn finding(call: Call, bandwidth: Int) -> Text {
  formula = by_formula(call, bandwidth)
  ladder = by_ladder(call, bandwidth)
  if formula == ladder { return "" }

  var text = "the old formula {verdict(call, bandwidth, formula, ladder)}\n"
  for who, person in call.people {
    if formula[who] != ladder[who] {
      text.add(" {person.name} old: {video(person, formula[who])}")
      text.add(" ladder: {video(person, ladder[who])}\n")
    }
  }

  text
}

fn brief_finding(call: Call, bandwidth: Int) -> Text {
  if finding(call, bandwidth).lines().first() is some(line) { "{line}\n" } else { "" }
}

// A speed above which neither selection changes: it pays for the audio, and gives each person as
// much as the call's costliest level. The functions below try every speed up to it, so they suit
// only calls with small rates.
fn top_speed(call: Call) -> Int {
  rates = call.people.flat_map(person => person.levels.map(level => Int(level.kbps)))
  call.audio_kbps + call.people.size * (rates.max() else 0)
}

// Divides the speeds up to `top` into runs that each have one state, and returns their ends.
fn runs<T: Equal>(top: Int, state_at: fn(Int) -> T) -> List<(Int, Int)> {
  states = List.filled_by(top + 1, state_at)
  var found = List<(Int, Int)>(), from = 0
  for kbps in 0..=top {
    if kbps < top and states[kbps + 1] == states[kbps] { continue }
    found.push((from, kbps))
    from = kbps + 1
  }

  found
}

// What `compare` prints, with one space between columns.
pub fn comparison(call: Call) -> Text {
  top = top_speed(call)
  ends = runs(top, kbps => (finding(call, kbps), by_formula(call, kbps), by_ladder(call, kbps)))
  ranges_text(ends, top, kbps => finding(call, kbps))
}

// What `compare --brief` prints.
pub fn brief_comparison(call: Call) -> Text {
  top = top_speed(call)
  ends = runs(top, kbps => brief_finding(call, kbps))
  ranges_text(ends, top, kbps => brief_finding(call, kbps))
}

// Prints a range for each run of speeds, unless there's nothing to say about it.
fn ranges_text(ends: [(Int, Int)], top: Int, finding_at: fn(Int) -> Text) -> Text {
  var text = "", ranges = 0, poor = 0
  for (from, to) in ends {
    said = finding_at(from)
    if said == "" { continue }
    speeds = if to == top {
      "{from} kbps and up"
    } else if to == from {
      "{from} kbps"
    } else {
      "{from} to {to} kbps"
    }

    text.add("{speeds}: {said}")
    ranges += 1
    if not said.starts_with("the old formula does better") { poor += 1 }
  }

  if ranges == 0 { return "The selections are the same at every speed.\n" }
  noun = if ranges == 1 { "range" } else { "ranges" }
  text + "The selections differ in {ranges} {noun}, and the old formula chooses poorly in {poor}.\n"
}

// What `pick` prints, with one space between columns.
pub fn picked(call: Call, bandwidth: Int) -> Text {
  qualities = by_ladder(call, bandwidth)
  var text = ""
  for who, person in call.people {
    text.add("{person.name} {video(person, qualities[who])}")
    if need(person) is some(needed) and qualities[who] < needed {
      text.add(" needs {video(person, needed)}")
    }

    text.add("\n")
  }

  left = max(bandwidth - call.audio_kbps, 0)
  text + "Video takes {cost(call, qualities)} of the {left} kbps left after audio.\n"
}

// What `ladder` prints, with one space between columns.
pub fn upgrades(call: Call) -> Text {
  var text = "from kbps person role gets\n"
  for kbps in 1..=top_speed(call) {
    slower = by_ladder(call, kbps - 1)
    for who, quality in by_ladder(call, kbps) {
      person = call.people[who]
      if quality != slower[who] {
        text.add(" {kbps} {person.name} {person.role.name} {video(person, quality)}\n")
      }
    }
  }

  text
}

// The speed above the last at which a need is unmet. It may not be unmet at `top` or above.
fn met_from(top: Int, is_unmet_at: fn(Int) -> Bool) -> Int {
  var kbps = top
  while not is_unmet_at(kbps - 1) { kbps -= 1 }
  kbps
}

// What `needs` prints, with one space between columns.
pub fn needs_met(call: Call) -> Text {
  top = top_speed(call)
  var text = ""
  for who, person in call.people {
    needed = need(person) else continue
    ladder = met_from(top, kbps => by_ladder(call, kbps)[who] < needed)
    formula = met_from(top, kbps => by_formula(call, kbps)[who] < needed)
    text.add("{person.name} {video(person, needed)} {ladder} {formula}\n")
  }

  if text == "" { "Nobody has a need.\n" } else { "person needs ladder from old from\n" + text }
}
