// These tests call the real C code.
import ./call { Call, Level, Person }
import ./samples { camera }

fn ranges_of(call: Call) -> List<(Int, Int, Verdict)> {
  differences(Ladder(call))
    .map(found => (Int(found.span.speeds.from), Int(found.span.speeds.to), found.verdict))
}

test "each kind of difference is found, to the kbps" {
  expect ranges_of(samples.standup()) == [
    (0, 127, :overspends),
    (528, 577, :shortchanges),
    (578, 677, :shortchanges),
    (678, 827, :shortchanges),
    (828, 1327, :shortchanges),
    (1628, 2427, :does_better),
    (2428, 2777, :shortchanges),
    (2778, 4627, :shortchanges),
    (4628, 6127, :shortchanges),
    (6128, max_kbps, :wastes),
  ]
}

test "with no audio and one large tile, the two agree" {
  expect ranges_of(Call { audio_kbps: 0, people: [camera("A", :speaker, :height(720))] }) == []
}

test "with nobody to see, the two agree even in the underflow" {
  expect ranges_of(Call { audio_kbps: 64, people: [camera("A", :screen, :hidden)] }) == []
  expect ranges_of(Call { audio_kbps: 64, people: [] }) == []
}

test "a change inside the underflow, and a range of one speed, are found" {
  levels: List<Level> = [
    Level { height: 90, kbps: max_kbps - 1 },
    Level { height: 180, kbps: max_kbps },
  ]
  giant = Person { name: "A", tile: :height(180), levels }
  expect ranges_of(Call { audio_kbps: 10, people: [giant] })
    == [(8, 8, :overspends), (9, 9, :overspends)]
}

test "audio may take the highest speed" {
  expect ranges_of(Call { audio_kbps: max_kbps, people: [camera("A", :speaker, :height(720))] })
    == [(149, 498, :overspends), (499, 1498, :overspends), (1499, max_kbps - 1, :overspends)]
}

test "a missed need counts even if someone earlier gets less, or the old formula meets another" {
  dear: List<Level> = [Level { height: 360, kbps: 1000 }]
  people: List<Person> = [
    Person { name: "A", role: :screen, tile: :height(360), levels: dear },
    Person { name: "B", role: :speaker, tile: :height(360), needs_height: 360, levels: dear },
    samples.needing(180, camera("C", :listener, :height(180))),
  ]

  // From 2000 to 2149 kbps the ladder shows A and B, and the old formula shows only C.
  expect ranges_of(Call { audio_kbps: 0, people }).has((2000, 2149, :misses_need))
}
