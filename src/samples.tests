// Calls that the tests of several modules share.
import ./call { Call, Level, Person, Pixels, Role, Tile }

// Someone who sends 180p at 150 kbps, 360p at 500 and 720p at 1500.
pub fn camera(name: Str, role: Role, tile: Tile) -> Person {
  levels: List<Level> = [
    Level { height: 180, kbps: 150 },
    Level { height: 360, kbps: 500 },
    Level { height: 720, kbps: 1500 },
  ]

  Person { name, role, tile, levels }
}

pub fn needing(height: Pixels, person: Person) -> Person {
  Person { ..person, needs_height: height }
}

pub fn standup() -> Call {
  slides: List<Level> = [Level { height: 540, kbps: 400 }, Level { height: 1080, kbps: 2000 }]
  people: List<Person> = [
    camera("Ann", :listener, :height(180)),
    camera("Bo", :speaker, :height(360)),
    Person { name: "Cy", role: :screen, tile: :height(1080), levels: slides },
    camera("Di", :listener, :hidden),
  ]

  Call { audio_kbps: 128, people }
}

pub type Small = Int where 1 <= it <= 6

// A generated person. The numbers are few and small, so that ties are common and a test can try
// every speed.
pub data Sketch { role: Role, tile: Small?, steps: [(Small, Bool)?; 3] }

// Each of a sketch's steps adds a level that costs more than the last, and may be taller. Every
// speed is multiplied by `scale`.
pub fn sketched(audio_kbps: Int, sketches: [Sketch], scale: Int = 1) -> Call {
  var people = List<Person>()
  for who, sketch in sketches {
    var levels = List<Level>(), height = 1, kbps = 0
    for step in sketch.steps {
      (extra_kbps, is_taller) = step else continue
      kbps += extra_kbps * scale
      if is_taller { height += 2 }
      levels.push(Level { height, kbps })
    }

    tile: Tile = if sketch.tile is some(rows) { :height(rows) } else { :hidden }
    people.push(Person { name: "P{who}", role: sketch.role, tile, levels })
  }

  Call { audio_kbps: audio_kbps * scale, people }
}

// The same call, where each person states the need that's at their index, if there's one.
pub fn with_needs(call: Call, heights: [Small?]) -> Call {
  var people = copy call.people
  for who, height in heights { people[who].needs_height = height }
  Call { ..call, people }
}

// Someone who sends `count` levels: 1p at 2 kbps, 2p at 4, and so on.
pub fn staircase(name: Str, tile: Tile, count: Size) -> Person {
  levels = List.filled_by(count, at => Level { height: at + 1, kbps: 2 * (at + 1) })
  Person { name, tile, levels }
}
