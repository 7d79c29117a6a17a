// Calls that the tests of several modules share.
import ./call { Call, Level, Person, Pixels, Role, Tile, max_kbps }

// Someone who sends 180p at 150 kbps, 360p at 500 and 720p at 1500.
pub fn camera(name: Str, role: Role, tile: Tile) -> Person {
  levels: List<Level> = [
    Level { height: 180, kbps: 150 },
    Level { height: 360, kbps: 500 },
    Level { height: 720, kbps: 1500 },
  ]

  Person { name, role, tile, levels }
}

pub fn needing(height: Pixels, person: Person) -> Person {
  Person { ..person, needs_height: height }
}

pub fn standup() -> Call {
  slides: List<Level> = [Level { height: 540, kbps: 400 }, Level { height: 1080, kbps: 2000 }]
  people: List<Person> = [
    camera("Ann", :listener, :height(180)),
    camera("Bo", :speaker, :height(360)),
    Person { name: "Cy", role: :screen, tile: :height(1080), levels: slides },
    camera("Di", :listener, :hidden),
  ]

  Call { audio_kbps: 128, people }
}

// The numbers in a generated call are few and small, so that ties are common and a test can try
// every speed.
const max_small = 6
const max_steps = 3
const max_audio_kbps = 7

pub type Small = Int where 1 <= it <= max_small
pub type SmallAudio = Int where 0 <= it <= max_audio_kbps

// The costliest level that a sketch can have, where each of its steps adds all that it can.
const max_level_kbps = max_steps * max_small

// This scale takes that level, and the most `LargeAudio`, to just under the 32-bit limit.
pub const largest_scale = max_kbps / max_level_kbps
pub type LargeAudio = Int where 0 <= it <= max_level_kbps

// In a sketched call of this many people and `SmallAudio`, both selections stop changing below this
// speed.
pub fn settled_kbps(people: Size) -> Int { max_audio_kbps + people * max_level_kbps + 1 }

// A generated person.
pub data Sketch { role: Role, tile: Small?, need: Small?, steps: [(Small, Bool)?; max_steps] }

// Each of a sketch's steps adds a level that costs more than the last, and may be taller. Every
// speed is multiplied by `scale`. A test that calls this runs twice, with the sketches' needs and
// without them, since a call in which nobody has one would seldom be drawn.
pub fn sketched(audio_kbps: Int, sketches: [Sketch], scale: Int = 1) -> Call {
  has_needs = each(false, true)
  var people = List<Person>()
  for who, sketch in sketches {
    var levels = List<Level>(), height = 1, kbps = 0
    for step in sketch.steps {
      (extra_kbps, is_taller) = step else continue
      kbps += extra_kbps * scale
      if is_taller { height += 2 }
      levels.push(Level { height, kbps })
    }

    tile: Tile = if sketch.tile is some(rows) { :height(rows) } else { :hidden }
    needs_height: Pixels? = if has_needs { sketch.need } else { none }
    people.push(Person { name: "P{who}", role: sketch.role, tile, needs_height, levels })
  }

  Call { audio_kbps: audio_kbps * scale, people }
}

// Someone who sends `count` levels: 1p at 2 kbps, 2p at 4, and so on.
pub fn staircase(name: Str, tile: Tile, count: Size) -> Person {
  levels = List.filled_by(count, at => Level { height: at + 1, kbps: 2 * (at + 1) })
  Person { name, tile, levels }
}
