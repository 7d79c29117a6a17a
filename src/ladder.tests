import ./call { Level, max_kbps }
import ./model
import ./samples { Sketch, SmallAudio, camera, needing }

fn order_of(people: List<Person>) -> Text {
  rungs = Ladder(Call { audio_kbps: 0, people }).rungs
  rungs.map(rung => "{people[rung.upgrade.who].name}{rung.upgrade.quality}").join(" ")
}

test "everyone gets video first, and then the screen and the speaker improve" {
  expect order_of(samples.standup().people) == "Cy1 Bo1 Ann1 Cy2 Bo2"
}

test "a role counts for more than a tile's size" {
  expect order_of([camera("A", :listener, :height(720)), camera("B", :speaker, :height(360))])
    == "B1 A1 B2 A2 A3"
}

test "the tile that lacks the most pixels goes first, and a tie goes by the call's order" {
  people: List<Person> = [
    camera("A", :listener, :height(400)),
    camera("B", :listener, :height(720)),
    camera("C", :listener, :height(400)),
  ]

  expect order_of(people) == "B1 A1 C1 B2 B3 A2 C2 A3 C3"
}

test "a listener's need comes after the screen gets video, and before it improves" {
  people: List<Person> = [
    camera("A", :listener, :height(720)),
    needing(360, camera("B", :listener, :height(720))),
    camera("C", :screen, :height(360)),
  ]

  expect order_of(people) == "C1 B1 B2 A1 C2 A2 A3 B3"
}

test "needs are met by role, then by the pixels lacking, and then in the call's order" {
  people: List<Person> = [
    needing(720, camera("A", :listener, :height(360))),
    needing(360, camera("B", :listener, :height(720))),
    needing(360, camera("C", :listener, :height(360))),
    needing(720, camera("D", :speaker, :height(361))),
  ]

  expect order_of(people) == "D1 B1 A1 C1 D2 D3 B2 A2 C2 B3"
}

test "a need that the lowest level meets still puts a listener first" {
  people: List<Person> = [
    camera("A", :listener, :height(360)),
    needing(1, camera("B", :listener, :height(180))),
  ]

  expect order_of(people) == "B1 A1 A2"
}

test "a tile gets no level that's taller than the first to fill it" {
  qualities =
    [1, 180, 181, 360, 361, 5000].map(rows => { best_useful(camera("A", :screen, :height(rows))) })

  expect qualities == [1, 1, 2, 2, 3, 3]
}

test "a richer level of the same height is still useful" {
  levels: List<Level> = [
    Level { height: 720, kbps: 300 },
    Level { height: 720, kbps: 900 },
    Level { height: 1080, kbps: 2000 },
  ]

  expect best_useful(Person { name: "A", tile: :height(600), levels }) == 2
}

test "a hidden screen, or someone who sends nothing, has no rung" {
  dark = Person { name: "B", role: :speaker, tile: :height(720), levels: [] }
  expect order_of([camera("A", :screen, :hidden), dark]) == ""
  expect order_of([]) == ""
}

test "an upgrade arrives at exactly the speed that pays for it" {
  ladder = Ladder(samples.standup())
  expect ladder.select(each(0, 127, 128)) == [0, 0, 0, 0]

  // Ann's and Bo's lowest levels would fit here, but the screen comes before them.
  expect ladder.select(128 + 399) == [0, 0, 0, 0]
  expect ladder.select(128 + 400) == [0, 0, 1, 0]
  expect ladder.select(max_kbps) == [1, 2, 2, 0]
}

test "it matches the model at every speed" (audio_kbps: SmallAudio, sketches: [Sketch; 5]) {
  sample = samples.sketched(audio_kbps, sketches)
  ladder = Ladder(sample)
  for bandwidth in 0..=samples.settled_kbps(sketches.size) {
    expect ladder.select(bandwidth).map(quality => Int(quality))
      == model.by_ladder(sample, bandwidth)
  }
}
