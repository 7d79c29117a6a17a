// What `compare` prints in its full form.
import server/scenarios { CommandResult }
import /src/call { Call, Level, Person, max_kbps }
import /src/main { printed, run_on, run_on_text, run_tool, squeezed_output }
import /src/samples { camera, needing }

const standup_comparison: [u8] = embed "../../examples/standup.txt"

test "compare lists each range, and who differs in it" with scenarios {
  expect run_tool("compare standup.json")
    == CommandResult { stdout: standup_comparison.utf8_lossy() }
}

test "compare says where the old formula misses a need, and counts that as poor" with scenarios {
  thumbnail: List<Level> = [Level { height: 180, kbps: 150 }]
  slides: List<Level> = [Level { height: 360, kbps: 200 }, Level { height: 720, kbps: 800 }]
  people: List<Person> = [
    Person { name: "Ann", tile: :height(180), levels: thumbnail },
    Person { name: "Cy", role: :screen, tile: :height(720), needs_height: 720, levels: slides },
  ]

  expected = """
    0 to 99 kbps: the old formula sends more than is left after audio
      Ann  old: 180p at 150  ladder: no video
      Cy   old: 720p at 800  ladder: no video
    300 to 399 kbps: the old formula gives someone less than the ladder does
      Cy  old: no video  ladder: 360p at 200
    400 to 499 kbps: the old formula gives someone less than the ladder does
      Ann  old: 180p at 150  ladder: no video
      Cy   old: no video     ladder: 360p at 200
    500 to 899 kbps: the old formula does better, with bandwidth that the ladder leaves unused
      Ann  old: 180p at 150  ladder: no video
    900 to 1049 kbps: the old formula misses a need that the ladder meets
      Ann  old: 180p at 150  ladder: no video
      Cy   old: 360p at 200  ladder: 720p at 800
    1050 to 1699 kbps: the old formula misses a need that the ladder meets
      Cy  old: 360p at 200  ladder: 720p at 800
    The selections differ in 6 ranges, and the old formula chooses poorly in 5.
    """

  sample = Call { audio_kbps: 100, people }
  expect run_on(sample, "compare call") == printed(expected)
}

test "a level that's too tall still does better, if the tile could use more" with scenarios {
  slides: List<Level> = [Level { height: 540, kbps: 400 }, Level { height: 1080, kbps: 5000 }]
  people: List<Person> = [
    Person { name: "Cy", role: :screen, tile: :height(1080), levels: slides },
    camera("Bo", :speaker, :height(360)),
  ]

  expected = """
    3000 to 5149 kbps: the old formula does better, with bandwidth that the ladder leaves unused
     Bo old: 720p at 1500 ladder: 180p at 150
    5150 to
    """

  expect squeezed_output(Call { audio_kbps: 0, people }, "compare call").contains(expected)
}

test "compare leaves no trace of hidden people, and counts one who sends nothing" with scenarios {
  two: List<Level> = [Level { height: 180, kbps: 150 }, Level { height: 360, kbps: 500 }]
  people: List<Person> = [
    needing(720, camera("A hidden screen with a long name", :screen, :hidden)),
    Person { name: "Ann", tile: :height(360), levels: two },
    Person { name: "Guest", tile: :hidden, levels: [] },
    Person { name: "Dark", tile: :height(180), levels: [] },
    Person { name: "Ann", role: :speaker, tile: :hidden, levels: [Level { height: 90, kbps: 30 }] },
    needing(360, camera("Sign", :listener, :height(360))),
    camera("Guest", :listener, :hidden),
  ]

  expected = """
    0 to 63 kbps: the old formula sends more than is left after audio
      Ann   old: 360p at 500   ladder: no video
      Sign  old: 720p at 1500  ladder: no video
    214 to 513 kbps: the old formula gives someone less than the ladder does
      Sign  old: no video  ladder: 180p at 150
    514 to 563 kbps: the old formula does better, with bandwidth that the ladder leaves unused
      Ann  old: 180p at 150  ladder: no video
    564 to 713 kbps: the old formula misses a need that the ladder meets
      Ann   old: 180p at 150  ladder: no video
      Sign  old: 180p at 150  ladder: 360p at 500
    714 to 1063 kbps: the old formula misses a need that the ladder meets
      Sign  old: 180p at 150  ladder: 360p at 500
    1064 to 1563 kbps: the old formula misses a need that the ladder meets
      Ann   old: 180p at 150  ladder: 360p at 500
      Sign  old: 180p at 150  ladder: 360p at 500
    4564 kbps and up: the old formula sends more than a tile can show
      Sign  old: 720p at 1500  ladder: 360p at 500
    The selections differ in 7 ranges, and the old formula chooses poorly in 6.
    """

  sample = Call { audio_kbps: 64, people }
  expect run_on(sample, "compare call") == printed(expected)
}

test "compare names a range of one speed by that speed" with scenarios {
  person = `{"name": "A", "tile": {"height": 90}, "levels": [{"height": 90, "kbps": 50}]}`
  expected = """
    0 kbps: the old formula sends more than is left after audio
      A  old: 90p at 50  ladder: no video
    The selections differ in 1 range, and the old formula chooses poorly in 1.
    """

  source = `{"audio_kbps": 1, "people": [` + person + "]}"
  expect run_on_text(source, "compare call") == printed(expected)
}

test "compare starts a new range where the old formula changes in the underflow" with scenarios {
  levels: List<Level> = [
    Level { height: 90, kbps: max_kbps - 1 },
    Level { height: 180, kbps: max_kbps },
  ]

  expected = """
    8 kbps: the old formula sends more than is left after audio
      A  old: 90p at 4294967294  ladder: no video
    9 kbps: the old formula sends more than is left after audio
      A  old: 180p at 4294967295  ladder: no video
    The selections differ in 2 ranges, and the old formula chooses poorly in 2.
    """

  sample = Call { audio_kbps: 10, people: [Person { name: "A", tile: :height(180), levels }] }
  expect run_on(sample, "compare call") == printed(expected)
}

test "compare says so if nothing differs" with scenarios {
  source = `{"audio_kbps": 64, "people": []}`
  expect run_on_text(source, "compare call")
    == printed("The selections are the same at every speed.")
}

test "compare counts a thousand ranges in plain digits" with scenarios {
  levels =
    List.filled_by(1001, at => Level { height: if at == 0 { 180 } else { 360 }, kbps: 150 + at })
  sample = Call { audio_kbps: 0, people: [Person { name: "A", tile: :height(180), levels }] }
  var expected = ""
  for kbps in 151..=1150 {
    speeds = if kbps == 1150 { "1150 kbps and up" } else { "{kbps} kbps" }
    expected.add("{speeds}: the old formula sends more than a tile can show\n")
    expected.add("  A  old: 360p at {kbps}  ladder: 180p at 150\n")
  }

  expected.add("The selections differ in 1000 ranges, and the old formula chooses poorly in 1000.")
  expect run_on(sample, "compare call") == printed(expected)
}
