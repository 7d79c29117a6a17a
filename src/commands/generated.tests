// Runs the commands on generated calls, and compares what they print with the slow model.
import server/scenarios
import /src/call { Call, Person }
import /src/legacy
import /src/main { output_of, squeezed_output }
import /src/model
import /src/samples { Sketch, Small, needing }

test "ladder prints each speed at which the model's choice changes" (
  audio_kbps: u8,
  sketches: [Sketch; 8],
) with scenarios {
  sample = samples.sketched(audio_kbps % 8, sketches)
  expect squeezed_output(sample, "ladder call") == model.upgrades(sample)
}

test "pick prints what the model chooses" (audio_kbps: u8, sketches: [Sketch; 8], kbps: u8)
    with scenarios {
  sample = samples.sketched(audio_kbps % 8, sketches)
  expect squeezed_output(sample, "pick call {kbps % 64}") == model.picked(sample, kbps % 64)
}

test "pick prints what the model chooses when people have needs" (
  audio_kbps: u8,
  sketches: [Sketch; 8],
  heights: [Small?; 8],
  kbps: u8,
) with scenarios {
  sample = samples.with_needs(samples.sketched(audio_kbps % 8, sketches), heights)
  expect squeezed_output(sample, "pick call {kbps % 64}") == model.picked(sample, kbps % 64)
}

test "compare prints what the model finds by trying every speed" (
  audio_kbps: u8,
  sketches: [Sketch; 8],
  size: u8,
) with scenarios {
  sample = samples.sketched(audio_kbps % 8, sketches[size % 8..])
  expect squeezed_output(sample, "compare call") == model.comparison(sample)
}

test "compare prints what the model finds when people have needs" (
  audio_kbps: u8,
  sketches: [Sketch; 5],
  heights: [Small?; 5],
) with scenarios {
  sample = samples.with_needs(samples.sketched(audio_kbps % 8, sketches), heights)
  expect squeezed_output(sample, "compare call") == model.comparison(sample)
}

test "compare --brief prints what the model finds by trying every speed" (
  audio_kbps: u8,
  sketches: [Sketch; 5],
  heights: [Small?; 5],
  size: u8,
) with scenarios {
  first = size % 5
  sample = samples.with_needs(samples.sketched(audio_kbps % 8, sketches[first..]), heights[first..])
  expect squeezed_output(sample, "compare call --brief") == model.brief_comparison(sample)
}

test "needs prints what the model finds by trying every speed" (
  audio_kbps: u8,
  sketches: [Sketch; 5],
  heights: [Small?; 5],
) with scenarios {
  sample = samples.with_needs(samples.sketched(audio_kbps % 8, sketches), heights)
  expect squeezed_output(sample, "needs call") == model.needs_met(sample)
}

test "every command matches the model when people send many levels" with scenarios {
  people: List<Person> = [
    samples.staircase("A", :height(each(4, 12)), 12),
    samples.staircase("B", :height(7), 5),
  ]

  sample = Call { audio_kbps: 3, people }
  expect squeezed_output(sample, "compare call") == model.comparison(sample)
  expect squeezed_output(sample, "compare call --brief") == model.brief_comparison(sample)
  expect squeezed_output(sample, "ladder call") == model.upgrades(sample)
  expect squeezed_output(sample, "pick call 30") == model.picked(sample, 30)
}

test "every command matches the model when a need is among many levels" with scenarios {
  people: List<Person> = [
    samples.staircase("A", :height(7), 5),
    needing(each(5, 9, 13), samples.staircase("B", :height(11), 12)),
  ]

  sample = Call { audio_kbps: 3, people }
  expect squeezed_output(sample, "compare call") == model.comparison(sample)
  expect squeezed_output(sample, "compare call --brief") == model.brief_comparison(sample)
  expect squeezed_output(sample, "ladder call") == model.upgrades(sample)
  expect squeezed_output(sample, "pick call 16") == model.picked(sample, 16)
  expect squeezed_output(sample, "needs call") == model.needs_met(sample)
}

// What a command prints, and every question that it puts to the C function.
fn output_and_questions(sample: Call, command: Str) -> (Text, List<(u32, List<legacy.Stream>)>) {
  earlier = legacy.Legacy.divide.calls.size
  output = output_of(sample, command)
  asked = legacy.Legacy.divide.calls[earlier..]
  (output, asked.map(question => (question.args.bandwidth_kbps, copy question.args.streams)))
}

test "hidden people change neither what's printed nor what the C function is asked" (
  audio_kbps: u8,
  sketches: [Sketch; 6],
  heights: [Small?; 6],
  hides: [Bool; 6],
) with scenarios {
  sample = samples.with_needs(samples.sketched(audio_kbps % 8, sketches), heights)
  var everyone = List<Person>(), visible = List<Person>()
  for who, person in sample.people {
    if hides[who] or person.tile == :hidden {
      everyone.push(Person { ..person, name: "Hidden, with a long name", tile: :hidden })
    } else {
      everyone.push(person)
      visible.push(person)
    }
  }

  for command in ["compare call", "compare call --brief", "needs call"] {
    expect output_and_questions(Call { ..sample, people: everyone }, command)
      == output_and_questions(Call { ..sample, people: visible }, command)
  }
}
