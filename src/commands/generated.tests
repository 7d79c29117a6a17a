// Runs the commands on generated calls, and compares what they print with the slow model.
import server/scenarios
import /src/call { Call, Person }
import /src/legacy
import /src/main { output_of, squeezed_output }
import /src/model
import /src/samples { Sketch, SmallAudio, needing, staircase }

test "ladder prints each speed at which the model's choice changes" (
  audio_kbps: SmallAudio,
  sketches: [Sketch; 8],
) with scenarios {
  sample = samples.sketched(audio_kbps, sketches)
  expect squeezed_output(sample, "ladder call") == model.upgrades(sample)
}

test "pick prints what the model chooses" (audio_kbps: SmallAudio, sketches: [Sketch; 8], kbps: u8)
    with scenarios {
  sample = samples.sketched(audio_kbps, sketches)
  expect squeezed_output(sample, "pick call {kbps % 64}") == model.picked(sample, kbps % 64)
}

test "compare prints what the model finds by trying every speed" (
  audio_kbps: SmallAudio,
  sketches: [Sketch; 8],
  left_out: u8,
) with scenarios {
  sample = samples.sketched(audio_kbps, sketches[left_out % sketches.size..])
  expect squeezed_output(sample, "compare call") == model.comparison(sample)
}

test "compare --brief prints what the model finds by trying every speed" (
  audio_kbps: SmallAudio,
  sketches: [Sketch; 5],
  left_out: u8,
) with scenarios {
  sample = samples.sketched(audio_kbps, sketches[left_out % sketches.size..])
  expect squeezed_output(sample, "compare call --brief") == model.brief_comparison(sample)
}

test "needs prints what the model finds by trying every speed" (
  audio_kbps: SmallAudio,
  sketches: [Sketch; 5],
) with scenarios {
  sample = samples.sketched(audio_kbps, sketches)
  expect squeezed_output(sample, "needs call") == model.needs_met(sample)
}

test "every command matches the model when people send many levels" with scenarios {
  short = staircase("Short", :height(7), 5)
  people = each<List<Person>>(
    [staircase("Long", :height(each(4, 12)), 12), short],
    [short, needing(each(5, 9, 13), staircase("Long", :height(11), 12))],
  )

  sample = Call { audio_kbps: 3, people }
  expect squeezed_output(sample, "compare call") == model.comparison(sample)
  expect squeezed_output(sample, "compare call --brief") == model.brief_comparison(sample)
  expect squeezed_output(sample, "ladder call") == model.upgrades(sample)
  expect squeezed_output(sample, "needs call") == model.needs_met(sample)
  for kbps in [16, 30] {
    expect squeezed_output(sample, "pick call {kbps}") == model.picked(sample, kbps)
  }
}

// What a command prints, and every question that it puts to the C function.
fn output_and_questions(sample: Call, command: Str) -> (Text, List<(u32, List<legacy.Stream>)>) {
  earlier = legacy.Legacy.divide.calls.size
  output = output_of(sample, command)
  asked = legacy.Legacy.divide.calls[earlier..]
  (output, asked.map(question => (question.args.bandwidth_kbps, copy question.args.streams)))
}

test "hidden people change neither what's printed nor what the C function is asked" (
  audio_kbps: SmallAudio,
  sketches: [Sketch; 6],
  hides: [Bool; 6],
) with scenarios {
  sample = samples.sketched(audio_kbps, sketches)
  var everyone = List<Person>(), visible = List<Person>()
  for who, person in sample.people {
    if hides[who] or person.tile == :hidden {
      everyone.push(Person { ..person, name: "Hidden, with a long name", tile: :hidden })
    } else {
      everyone.push(person)
      visible.push(person)
    }
  }

  for command in ["compare call", "compare call --brief", "needs call"] {
    expect output_and_questions(Call { ..sample, people: everyone }, command)
      == output_and_questions(Call { ..sample, people: visible }, command)
  }
}
