// Calls that the tests of several modules share.
import ./call { Call, Level, Person, Role, Tile }

// Someone who sends 180p at 150 kbps, 360p at 500 and 720p at 1500.
pub fn camera(name: Str, role: Role, tile: Tile) -> Person {
  levels: List<Level> = [
    Level { height: 180, kbps: 150 },
    Level { height: 360, kbps: 500 },
    Level { height: 720, kbps: 1500 },
  ]

  Person { name, role, tile, levels }
}

pub fn standup() -> Call {
  slides: List<Level> = [Level { height: 540, kbps: 400 }, Level { height: 1080, kbps: 2000 }]
  people: List<Person> = [
    camera("Ann", :listener, :height(180)),
    camera("Bo", :speaker, :height(360)),
    Person { name: "Cy", role: :screen, tile: :height(1080), levels: slides },
    camera("Di", :listener, :hidden),
  ]

  Call { audio_kbps: 128, people }
}
