// These tests call the real C code.
import sim
import tasks
import ./call { max_kbps }
import ./model
import ./samples { LargeAudio, Sketch }

test "each visible person gets the best level that fits an equal share" {
  standup = samples.standup()
  expect select(standup, 128 + 3 * 150 - 1) == [0, 0, 0, 0]
  expect select(standup, 128 + 3 * 150) == [1, 1, 0, 0]
  expect select(standup, 128 + 3 * 500) == [2, 2, 1, 0]
  expect select(standup, max_kbps) == [3, 3, 2, 0]
}

test "it underflows when audio alone exceeds the bandwidth" {
  expect select(samples.standup(), each(0, 127)) == [3, 3, 2, 0]
  expect select(samples.standup(), 128) == [0, 0, 0, 0]
}

test "a call with nobody to see doesn't divide by zero" {
  expect select(Call { audio_kbps: 0, people: [] }, 1000) == []
  hidden = samples.camera("Di", :speaker, :hidden)
  expect select(Call { audio_kbps: 0, people: [hidden] }, 1000) == [0]
}

fn check_against_model(call: Call, bandwidth: Kbps) {
  expect select(call, bandwidth).map(quality => Int(quality)) == model.by_formula(call, bandwidth)
}

test "it matches the formula" (audio_kbps: u8, sketches: List<Sketch>, bandwidth: u8) {
  check_against_model(samples.sketched(audio_kbps, sketches), bandwidth)
}

test "it matches the formula at speeds near the 32-bit limit" (
  audio: LargeAudio,
  sketches: List<Sketch>,
  bandwidth: u32,
) {
  check_against_model(samples.sketched(audio, sketches, samples.largest_scale), bandwidth)
}

test "an answer that the call doesn't offer is a panic" {
  answer: List<u32> = each([0, 0, 3, 0], [0, 0, 0])
  Legacy.divide.answer_next(answer)
  sim.allow_panics(1)
  expect tasks.isolated(() => select(samples.standup(), 1000)) fails tasks.StopReport { .. }
}

test "an answer that isn't an equal share is a panic" {
  // The right answer is [1, 1, 0, 0]. These give too little, too much, and video to someone hidden.
  answer: List<u32> = each([1, 0, 0, 0], [1, 1, 1, 0], [1, 1, 0, 1])
  Legacy.divide.answer_next(answer)
  sim.allow_panics(1)
  expect tasks.isolated(() => select(samples.standup(), 1000)) fails tasks.StopReport { .. }
}
