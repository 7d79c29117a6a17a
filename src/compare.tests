// These tests call the real C code.
import ./call { Level, Person }
import ./samples { LargeAudio, Sketch, SmallAudio, camera }

fn verdicts(call: Call) -> List<(Int, Int, Verdict)> {
  differences(Ladder(call))
    .map(found => (Int(found.span.speeds.from), Int(found.span.speeds.to), found.verdict))
}

test "each kind of difference is found, to the kbps" {
  expect verdicts(samples.standup()) == [
    (0, 127, :overspends),
    (528, 577, :shortchanges),
    (578, 677, :shortchanges),
    (678, 827, :shortchanges),
    (828, 1327, :shortchanges),
    (1628, 2427, :does_better),
    (2428, 2777, :shortchanges),
    (2778, 4627, :shortchanges),
    (4628, 6127, :shortchanges),
    (6128, max_kbps, :wastes),
  ]
}

test "with no audio and one large tile, the two agree" {
  expect verdicts(Call { audio_kbps: 0, people: [camera("A", :speaker, :height(720))] }) == []
}

test "with nobody to see, the two agree even in the underflow" {
  expect verdicts(Call { audio_kbps: 64, people: [camera("A", :screen, :hidden)] }) == []
  expect verdicts(Call { audio_kbps: 64, people: [] }) == []
}

test "a change inside the underflow, and a range of one speed, are found" {
  levels: List<Level> = [
    Level { height: 90, kbps: max_kbps - 1 },
    Level { height: 180, kbps: max_kbps },
  ]
  giant = Person { name: "A", tile: :height(180), levels }
  expect verdicts(Call { audio_kbps: 10, people: [giant] })
    == [(8, 8, :overspends), (9, 9, :overspends)]
}

test "audio may take the highest speed" {
  expect verdicts(Call { audio_kbps: max_kbps, people: [camera("A", :speaker, :height(720))] })
    == [(149, 498, :overspends), (499, 1498, :overspends), (1499, max_kbps - 1, :overspends)]
}

test "a missed need counts even if someone earlier gets less, or the old formula meets another" {
  dear: List<Level> = [Level { height: 360, kbps: 1000 }]
  people: List<Person> = [
    Person { name: "A", role: :screen, tile: :height(360), levels: dear },
    Person { name: "B", role: :speaker, tile: :height(360), needs_height: 360, levels: dear },
    samples.needing(180, camera("C", :listener, :height(180))),
  ]

  // From 2000 to 2149 kbps the ladder shows A and B, and the old formula shows only C.
  expect verdicts(Call { audio_kbps: 0, people }).has((2000, 2149, :misses_need))
}

test "the C function is asked about both ends of every span" {
  for span in spans(Ladder(samples.standup())) {
    expect [span.speeds.from, span.speeds.to].all(kbps => {
      legacy.Legacy.divide.calls.any(asked => asked.args.bandwidth_kbps == kbps)
    })
  }
}

// Checks that the spans cover every speed once, that no range of differences is cut needlessly, and
// that each span is right at the speeds that `tried` picks from it.
fn check_spans(call: Call, tried: fn(Speeds) -> List<Kbps>) {
  steps = Ladder(call)
  found = spans(steps)
  expect found[0].speeds.from == 0 and found[found.size - 1].speeds.to == max_kbps
  for at, span in found {
    if at > 0 {
      before = found[at - 1]
      expect span.speeds.from == before.speeds.to + 1
      if span.by_formula != span.by_ladder {
        expect span.by_formula != before.by_formula or span.by_ladder != before.by_ladder
      }
    }

    for bandwidth in tried(span.speeds) {
      expect span.by_formula == legacy.select(call, bandwidth)
      expect span.by_ladder == steps.select(bandwidth)
      expect Span { ..span, speeds: Speeds { ..span.speeds, from: bandwidth } }.verdict(call)
        == span.verdict(call)
    }
  }
}

test "the spans match a sweep of every speed" (audio_kbps: SmallAudio, sketches: [Sketch; 4]) {
  // The sweep goes some way into the last span, and then tries its end.
  top = samples.settled_kbps(sketches.size) + 20
  check_spans(samples.sketched(audio_kbps, sketches), speeds => {
    List.filled_by(min(speeds.to, top) - speeds.from + 1, above => speeds.from + above)
      + [speeds.to]
  })
}

test "the spans are right at speeds near the 32-bit limit" (
  audio: LargeAudio,
  sketches: [Sketch; 4],
) {
  check_spans(samples.sketched(audio, sketches, samples.largest_scale), speeds => {
    [speeds.from, (speeds.from + speeds.to) / 2, speeds.to]
  })
}

fn brief_verdicts(call: Call) -> List<(Int, Int, Verdict)> {
  brief_ranges(differences(Ladder(call))).map(range => {
    (Int(range.speeds.from), Int(range.speeds.to), range.verdict)
  })
}

test "ranges that touch are joined if they have the same verdict" {
  expect brief_verdicts(samples.standup()) == [
    (0, 127, :overspends),
    (528, 1327, :shortchanges),
    (1628, 2427, :does_better),
    (2428, 6127, :shortchanges),
    (6128, max_kbps, :wastes),
  ]
}

test "ranges aren't joined across even one speed at which the selections agree" {
  levels: List<Level> = [Level { height: 180, kbps: 2 }, Level { height: 360, kbps: 3 }]
  twin = Person { name: "A", tile: :height(360), levels }

  // At 4 kbps, each way of choosing gives both of them 180p.
  expect brief_verdicts(Call { audio_kbps: 0, people: [twin, twin] })
    == [(2, 3, :shortchanges), (5, 5, :shortchanges)]
}
