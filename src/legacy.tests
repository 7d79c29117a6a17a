// These tests call the real C code.
import sim
import tasks
import ./call { max_kbps }
import ./model
import ./samples { Sketch }

test "each visible person gets the best level that fits an equal share" {
  standup = samples.standup()
  expect select(standup, 128 + 3 * 150 - 1) == [0, 0, 0, 0]
  expect select(standup, 128 + 3 * 150) == [1, 1, 0, 0]
  expect select(standup, 128 + 3 * 500) == [2, 2, 1, 0]
  expect select(standup, max_kbps) == [3, 3, 2, 0]
}

test "it underflows when audio alone exceeds the bandwidth" {
  expect select(samples.standup(), each(0, 127)) == [3, 3, 2, 0]
  expect select(samples.standup(), 128) == [0, 0, 0, 0]
}

test "a call with nobody to see doesn't divide by zero" {
  expect select(Call { audio_kbps: 0, people: [] }, 1000) == []
  hidden = samples.camera("Di", :speaker, :hidden)
  expect select(Call { audio_kbps: 0, people: [hidden] }, 1000) == [0]
}

test "it matches the formula" (audio_kbps: u8, sketches: List<Sketch>, bandwidth: u8) {
  sample = samples.sketched(audio_kbps, sketches)
  left = (Int(bandwidth) - audio_kbps).floor_mod(1 << 32)
  visible = sample.people.count(person => person.tile != :hidden)
  expect select(sample, bandwidth) == sample.people.map(person => {
    person.levels.count(level => person.tile != :hidden and level.kbps * visible <= left)
  })
}

test "it matches the formula at speeds near the 32-bit limit" (
  audio: u8,
  sketches: List<Sketch>,
  bandwidth: u32,
) {
  sample = samples.sketched(audio % 19, sketches, scale: max_kbps / 18)
  expect select(sample, bandwidth).map(quality => Int(quality))
    == model.by_formula(sample, bandwidth)
}

test "an answer that the call doesn't offer is a panic" {
  answer: List<u32> = each([0, 0, 3, 0], [0, 0, 0])
  Legacy.divide.answer_next(answer)
  sim.allow_panics(1)
  expect tasks.isolated(() => select(samples.standup(), 1000)) fails tasks.StopReport { .. }
}

test "an answer that isn't an equal share is a panic" {
  // The right answer is [1, 1, 0, 0]. These give too little, too much, and video to someone hidden.
  answer: List<u32> = each([1, 0, 0, 0], [1, 1, 1, 0], [1, 1, 0, 1])
  Legacy.divide.answer_next(answer)
  sim.allow_panics(1)
  expect tasks.isolated(() => select(samples.standup(), 1000)) fails tasks.StopReport { .. }
}
