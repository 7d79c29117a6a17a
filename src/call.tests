import ./samples { camera, needing }

test "the needed level is the first that's as tall as the need" {
  person = camera("A", :listener, :height(1080))
  expect [1, 180, 181, 360, 361].map(height => needing(height, person).needed_quality())
    == [1, 1, 2, 2, 3]
}

test "a need goes no higher than the tile, or than the first of the tallest levels" {
  expect needing(720, camera("A", :listener, :height(200))).needed_quality() == 2
  levels: List<Level> = [
    Level { height: 180, kbps: 100 },
    Level { height: 360, kbps: 300 },
    Level { height: 360, kbps: 450 },
  ]

  expect needing(1080, Person { name: "A", tile: :height(1080), levels }).needed_quality() == 2
}

test "someone has no need if they state none, are hidden or send nothing" {
  expect camera("A", :screen, :height(360)).needed_quality() == 0
  expect needing(360, camera("A", :screen, :hidden)).needed_quality() == 0
  expect needing(360, Person { name: "A", tile: :height(360), levels: [] }).needed_quality() == 0
}

test "a selection costs the sum of its levels" {
  expect samples.standup().video_kbps([1, 3, 2, 0]) == 150 + 1500 + 2000
}

test "a selection needs one quality that's sent for each person" {
  expect samples.standup().offers([3, 0, 2, 1])
  expect not samples.standup().offers([0, 0, 3, 0])
  expect not samples.standup().offers([0, 0, 0])
}

test "nothing is left when audio exceeds the bandwidth" {
  expect [0, 127, 128, 129].map(kbps => samples.standup().left_after_audio(kbps)) == [0, 0, 0, 1]
}
