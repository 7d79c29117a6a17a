// What `compare --brief` prints.
import server/scenarios
import /src/call { Call, Level, Person }
import /src/main { output_of, printed, run_on, run_tool, squeezed_output }
import /src/samples { camera, needing }

test "compare --brief prints a line for each run of one verdict" with scenarios {
  expected = """
    0 to 127 kbps: the old formula sends more than is left after audio
    528 to 1327 kbps: the old formula gives someone less than the ladder does
    1628 to 2427 kbps: the old formula does better, with bandwidth that the ladder leaves unused
    2428 to 6127 kbps: the old formula gives someone less than the ladder does
    6128 kbps and up: the old formula sends more than a tile can show
    The selections differ in 5 ranges, and the old formula chooses poorly in 4.
    """

  expect run_tool("compare standup.json --brief") == printed(expected)
}

test "--brief may come before the file" with scenarios {
  expected = """
    0 to 127 kbps: the old formula sends more than is left after audio
    328 to 1127 kbps: the old formula gives someone less than the ladder does
    1128 to 1227 kbps: the old formula does better, with bandwidth that the ladder leaves unused
    1228 to 4127 kbps: the old formula misses a need that the ladder meets
    4128 to 10127 kbps: the old formula gives someone less than the ladder does
    10128 kbps and up: the old formula sends more than a tile can show
    The selections differ in 6 ranges, and the old formula chooses poorly in 5.
    """

  expect run_tool("compare --brief lecture.json") == printed(expected)
}

test "compare --brief shortens slides, a speaker and 24 thumbnails to six lines" with scenarios {
  slides: List<Level> = [
    Level { height: 360, kbps: 200 },
    Level { height: 720, kbps: 800 },
    Level { height: 1080, kbps: 2000 },
  ]

  presenters: List<Person> = [
    needing(720, Person { name: "Slides", role: :screen, tile: :height(1080), levels: slides }),
    camera("Bo", :speaker, :height(360)),
  ]

  expected = """
    0 to 127 kbps: the old formula sends more than is left after audio
    328 to 1077 kbps: the old formula gives someone less than the ladder does
    1078 to 20927 kbps: the old formula misses a need that the ladder meets
    20928 to 52127 kbps: the old formula gives someone less than the ladder does
    52128 kbps and up: the old formula sends more than a tile can show
    The selections differ in 5 ranges, and the old formula chooses poorly in 5.
    """

  thumbnails = List.filled_by(24, who => camera("P{who}", :listener, :height(180)))
  sample = Call { audio_kbps: 128, people: presenters + thumbnails }
  expect squeezed_output(sample, "compare call").lines().size == 422
  expect run_on(sample, "compare call --brief") == printed(expected)
}

test "compare --brief doesn't cover speeds at which the selections agree" with scenarios {
  levels: List<Level> = [Level { height: 180, kbps: 150 }, Level { height: 360, kbps: 500 }]
  twin = Person { name: "A", tile: :height(360), levels }
  expected = """
    150 to 299 kbps: the old formula gives someone less than the ladder does
    650 to 999 kbps: the old formula gives someone less than the ladder does
    The selections differ in 2 ranges, and the old formula chooses poorly in 2.
    """

  expect run_on(Call { audio_kbps: 0, people: [twin, twin] }, "compare call --brief")
    == printed(expected)
}

test "compare --brief keeps a gap between ranges of one verdict among others" with scenarios {
  people: List<Person> = [
    camera("Slides", :screen, :height(720)),
    camera("Ann", :listener, :height(180)),
  ]
  expected = """
    0 to 31 kbps: the old formula sends more than is left after audio
    182 to 331 kbps: the old formula gives someone less than the ladder does
    682 to 1031 kbps: the old formula gives someone less than the ladder does
    1032 to 1681 kbps: the old formula sends more than a tile can show
    1682 to 3031 kbps: the old formula gives someone less than the ladder does
    3032 kbps and up: the old formula sends more than a tile can show
    The selections differ in 6 ranges, and the old formula chooses poorly in 6.
    """

  expect run_on(Call { audio_kbps: 32, people }, "compare call --brief") == printed(expected)
}

test "compare --brief names a range of one speed by that speed" with scenarios {
  expected = """
    0 kbps: the old formula sends more than is left after audio
    The selections differ in 1 range, and the old formula chooses poorly in 1.
    """

  sample = Call { audio_kbps: 1, people: [camera("Ann", :listener, :height(720))] }
  expect run_on(sample, "compare call --brief") == printed(expected)
}

test "compare --brief says so if nothing differs" with scenarios {
  sample = Call { audio_kbps: 64, people: [camera("Di", :listener, :hidden)] }
  expect run_on(sample, "compare call --brief")
    == printed("The selections are the same at every speed.")
}

test "compare --brief finds no difference if everyone is hidden" with scenarios {
  people: List<Person> = [
    camera("Ann", :speaker, :hidden),
    Person { name: "Bo", tile: :hidden, levels: [] },
  ]
  expect run_on(Call { audio_kbps: 128, people }, "compare call --brief")
    == printed("The selections are the same at every speed.")
}

test "each form counts the ranges that it prints" with scenarios {
  full = """
    500 to 1499 kbps: the old formula sends more than a tile can show
      Ann  old: 360p at 500  ladder: 180p at 150
    1500 kbps and up: the old formula sends more than a tile can show
      Ann  old: 720p at 1500  ladder: 180p at 150
    The selections differ in 2 ranges, and the old formula chooses poorly in 2.
    """

  brief = """
    500 kbps and up: the old formula sends more than a tile can show
    The selections differ in 1 range, and the old formula chooses poorly in 1.
    """

  sample = Call { audio_kbps: 0, people: [camera("Ann", :listener, :height(180))] }
  expect run_on(sample, "compare call") == printed(full)
  expect run_on(sample, "compare call --brief") == printed(brief)
}

test "compare --brief counts a thousand ranges in plain digits" with scenarios {
  // The selections agree whenever the ladder has raised both twins, so no ranges are joined.
  twin = samples.staircase("A", :height(1000), 1000)
  expect output_of(Call { audio_kbps: 0, people: [twin, twin] }, "compare call --brief").ends_with(
    "\nThe selections differ in 1000 ranges, and the old formula chooses poorly in 1000.\n"
  )
}
