// These tests call the real C code.
import ./call { Call, Level, Person, max_kbps }
import ./samples

fn ranges_of(call: Call) -> List<(Int, Int, Verdict)> {
  join(compare.differences(Ladder(call))).map(range => {
    (Int(range.speeds.from), Int(range.speeds.to), range.verdict)
  })
}

test "ranges that touch are joined if they have the same verdict" {
  expect ranges_of(samples.standup()) == [
    (0, 127, :overspends),
    (528, 1327, :shortchanges),
    (1628, 2427, :does_better),
    (2428, 6127, :shortchanges),
    (6128, max_kbps, :wastes),
  ]
}

test "ranges aren't joined across even one speed at which the selections agree" {
  levels: List<Level> = [Level { height: 180, kbps: 2 }, Level { height: 360, kbps: 3 }]
  twin = Person { name: "A", tile: :height(360), levels }

  // At 4 kbps, each way of choosing gives both of them 180p.
  expect ranges_of(Call { audio_kbps: 0, people: [twin, twin] })
    == [(2, 3, :shortchanges), (5, 5, :shortchanges)]
}
