// These tests call the real C code.
import sim
import tasks
import ./call { Level, Person }
import ./model
import ./samples { Sketch, SmallAudio, camera, needing }

// Someone who needs their only level.
fn needing_kbps(kbps: Bitrate) -> Person {
  Person { name: "A", tile: :height(90), needs_height: 90, levels: [Level { height: 90, kbps }] }
}

test "the old formula's speed counts everyone visible, and not the underflow" {
  people: List<Person> = [
    needing(360, camera("A", :screen, :hidden)),
    Person { name: "B", tile: :height(360), levels: [] },
    needing(360, camera("C", :listener, :height(720))),
  ]

  expect find(Ladder(Call { audio_kbps: 64, people }))
    == [Need { who: 2, ladder_from: 64 + 500, formula_from: 64 + 2 * 500 }]
}

test "a need may be met at just the highest speed, or miss it by one kbps" {
  people: List<Person> = [needing_kbps(max_kbps - 1)]
  expect find(Ladder(Call { audio_kbps: 1, people }))
    == [Need { who: 0, ladder_from: max_kbps, formula_from: max_kbps }]
  expect find(Ladder(Call { audio_kbps: each(2, max_kbps), people }))
    == [Need { who: 0, ladder_from: none, formula_from: none }]
}

test "the speeds are exact in the model, at small rates and near the 32-bit limit" (
  audio: SmallAudio,
  sketches: [Sketch; 4],
) {
  sample = samples.sketched(audio, sketches, scale: each(1, samples.largest_scale))
  for need in find(Ladder(sample)) {
    person = sample.people[need.who]
    check_speed(need.ladder_from, kbps => {
      model.is_unmet(person, model.by_ladder(sample, kbps)[need.who])
    })

    check_speed(need.formula_from, kbps => {
      model.is_unmet(person, model.by_formula(sample, kbps)[need.who])
    })
  }
}

fn check_speed(from: Bitrate?, is_unmet_at: fn(Int) -> Bool) {
  expect is_unmet_at(max_kbps) == (from is none)
  if from is some(kbps) { expect is_unmet_at(kbps - 1) and not is_unmet_at(kbps) }
}

fn speeds_asked() -> List<Int> {
  legacy.Legacy.divide.calls.map(asked => Int(asked.args.bandwidth_kbps)).sorted()
}

test "the C function is asked once about each speed, the one below it and the highest" {
  people = [100, 300, 100, max_kbps].map(kbps => needing_kbps(kbps))
  _ = find(Ladder(Call { audio_kbps: 10, people }))
  expect speeds_asked() == [409, 410, 1209, 1210, max_kbps]
}

test "the C function is asked about the highest speed before the answer is never" {
  _ = find(Ladder(Call { audio_kbps: 1, people: [needing_kbps(max_kbps)] }))
  expect speeds_asked() == [max_kbps]
}

test "a wrong answer from the C function is a panic" {
  // It's asked first about the highest speed, where the right answer is [1].
  legacy.Legacy.divide.answer_next([0])
  sim.allow_panics(1)
  sample = Call { audio_kbps: 10, people: [needing_kbps(100)] }
  expect tasks.isolated(() => find(Ladder(sample))) fails tasks.StopReport { .. }
}
