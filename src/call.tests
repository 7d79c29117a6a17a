import ./samples

fn read_person(fields: Str) -> Person {
  json.decode_strict<Call>(
    `{"audio_kbps": 0, "people": [{"name": "Ann", ` + fields + `}]}`
  ).people[0]
}

test "a person is a listener unless the file says otherwise" {
  expect read_person(`"tile": {"height": 90}, "levels": [{"height": 180, "kbps": 150}]`)
    == Person { name: "Ann", tile: :height(90), levels: [Level { height: 180, kbps: 150 }] }
  expect read_person(`"role": "screen", "tile": "hidden", "levels": []`)
    == Person { name: "Ann", role: :screen, tile: :hidden, levels: [] }
}

test "levels that don't rise are refused" {
  second = each(`{"height": 360, "kbps": 150}`, `{"height": 179, "kbps": 500}`)
  fields = `"tile": "hidden", "levels": [{"height": 180, "kbps": 150}, ` + second + "]"
  expect read_person(fields) fails json.Error { path: "people[0].levels", .. }
}

test "a missing tile and numbers out of range are refused" {
  fields = each(
    `"levels": []`,
    `"tile": {"height": 0}, "levels": []`,
    `"tile": "hidden", "levels": [{"height": 180, "kbps": 0}]`,
    `"tile": "hidden", "levels": [{"height": 180, "kbps": 4294967296}]`,
  )

  expect read_person(fields) fails json.Error { .. }
}

test "a selection costs the sum of its levels" {
  expect samples.standup().video_kbps([1, 3, 2, 0]) == 150 + 1500 + 2000
}

test "a selection needs one quality that's sent for each person" {
  expect samples.standup().offers([3, 0, 2, 1])
  expect not samples.standup().offers([0, 0, 3, 0])
  expect not samples.standup().offers([0, 0, 0])
}

test "nothing is left when audio exceeds the bandwidth" {
  expect [0, 127, 128, 129].map(kbps => samples.standup().left_after_audio(kbps)) == [0, 0, 0, 1]
}
