// These tests call the real C code.
import ./samples { LargeAudio, Sketch, SmallAudio }
import ./verdicts

test "the C function is asked about both ends of every span" {
  for span in find(Ladder(samples.standup())) {
    expect [span.speeds.from, span.speeds.to].all(kbps => {
      legacy.Legacy.divide.calls.any(asked => asked.args.bandwidth_kbps == kbps)
    })
  }
}

// Checks that the spans cover every speed once, that no range of differences is cut needlessly, and
// that each span is right at the speeds that `tried` picks from it.
fn check_spans(call: Call, tried: fn(Speeds) -> List<Kbps>) {
  ladder = Ladder(call)
  found = find(ladder)
  expect found[0].speeds.from == 0 and found[found.size - 1].speeds.to == max_kbps
  for at, span in found {
    if at > 0 {
      before = found[at - 1]
      expect span.speeds.from == before.speeds.to + 1
      if span.by_formula != span.by_ladder {
        expect span.by_formula != before.by_formula or span.by_ladder != before.by_ladder
      }
    }

    for bandwidth in tried(span.speeds) {
      expect span.by_formula == legacy.select(call, bandwidth)
      expect span.by_ladder == ladder.select(bandwidth)
      from_here = Span { ..span, speeds: Speeds { ..span.speeds, from: bandwidth } }
      expect verdicts.judge(call, from_here) == verdicts.judge(call, span)
    }
  }
}

test "the spans match a sweep of every speed" (audio_kbps: SmallAudio, sketches: [Sketch; 4]) {
  // The sweep goes some way into the last span, and then tries its end.
  top = samples.settled_kbps(sketches.size) + 20
  check_spans(samples.sketched(audio_kbps, sketches), speeds => {
    List.filled_by(min(speeds.to, top) - speeds.from + 1, above => speeds.from + above)
      + [speeds.to]
  })
}

test "the spans are right at speeds near the 32-bit limit" (
  audio: LargeAudio,
  sketches: [Sketch; 4],
) {
  check_spans(samples.sketched(audio, sketches, samples.largest_scale), speeds => {
    [speeds.from, (speeds.from + speeds.to) / 2, speeds.to]
  })
}
