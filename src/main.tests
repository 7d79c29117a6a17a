// These tests run the real main on a simulated machine.
import json
import server/scenarios { CommandResult, run_command, start_command, write_file }
import ./call { Level, Person }
import ./call_file { call_with_tile, refusal }
import ./model
import ./samples { Sketch, Small, camera, needing }

const standup: [u8] = embed "../examples/standup.json"
const lecture: [u8] = embed "../examples/lecture.json"
const standup_comparison: [u8] = embed "../examples/standup.txt"

fn with_tool(scene: fn()) {
  scenarios.run(main, autostart: false, () => {
    write_file("standup.json", standup)
    write_file("lecture.json", lecture)
    scene()
  })
}

// Runs a command in a folder that has the example calls, and `source` in a file named "call".
fn run_on_text(source: Str, command: Str) -> CommandResult {
  var outcome = CommandResult {}
  with_tool(() => {
    write_file("call", source)
    outcome = run_command(command)
  })

  outcome
}

fn run_on(sample: Call, command: Str) -> CommandResult { run_on_text(json.encode(sample), command) }

// Runs a command that needs no call but the examples.
fn run_tool(command: Str) -> CommandResult { run_on_text("", command) }

// What's printed by a command that has to succeed.
fn output_of(sample: Call, command: Str) -> Text {
  outcome = run_on(sample, command)
  expect outcome.exit_code == 0 and outcome.stderr == ""
  outcome.stdout
}

// The same, with each run of spaces squeezed to one, so that the widths of columns don't matter.
fn squeezed_output(sample: Call, command: Str) -> Text {
  var output = output_of(sample, command)
  while output.contains("  ") { output = output.replace("  ", " ") }
  output
}

fn printed(text: Str) -> CommandResult { CommandResult { stdout: "{text}\n" } }

fn refused(text: Str) -> CommandResult {
  CommandResult { exit_code: 2, stderr: "callshare: {text}\n" }
}

test "ladder lists each upgrade with the speed that it needs" with scenarios {
  expected = """
    from kbps  person  role      gets
          528  Cy      screen    540p at 400
          678  Bo      speaker   180p at 150
          828  Ann     listener  180p at 150
         2428  Cy      screen    1080p at 2000
         2778  Bo      speaker   360p at 500
    """

  expect run_tool("ladder standup.json") == printed(expected)
}

test "ladder meets the needs before the other listeners are seen" with scenarios {
  expected = """
    from kbps  person  role      gets
          328  Slides  screen    360p at 200
          478  Bo      speaker   180p at 150
          628  Sign    listener  180p at 150
         1228  Slides  screen    720p at 800
         1578  Sign    listener  360p at 500
         1728  Di      listener  180p at 150
         1878  Ann     listener  180p at 150
         3078  Slides  screen    1080p at 2000
         3428  Bo      speaker   360p at 500
         4428  Bo      speaker   720p at 1500
         4778  Di      listener  360p at 500
    """

  expect run_tool("ladder lecture.json") == printed(expected)
}

test "pick shows what each person gets" with scenarios {
  expected = """
    Ann  180p at 150
    Bo   180p at 150
    Cy   1080p at 2000
    Di   no video
    Video takes 2300 of the 2372 kbps left after audio.
    """

  expect run_tool("pick standup.json 2500") == printed(expected)
}

test "pick shows a need that's unmet, and not one that's met" with scenarios {
  expected = """
    Ann     no video
    Sign    180p at 150  needs 360p at 500
    Bo      180p at 150
    Slides  720p at 800
    Di      no video
    Video takes 1100 of the 1449 kbps left after audio.
    """

  expect run_tool("pick lecture.json 1577") == printed(expected)
  expect not run_tool("pick lecture.json 1578").stdout.contains("needs")
}

test "pick lines up the needs, and ends no line in spaces" with scenarios {
  expected = """
    Ann     no video
    Sign    no video     needs 360p at 500
    Bo      no video
    Slides  360p at 200  needs 720p at 800
    Di      no video
    Video takes 200 of the 200 kbps left after audio.
    """

  expect run_tool("pick lecture.json 328") == printed(expected)
}

test "compare lists each range, and who differs in it" with scenarios {
  expect run_tool("compare standup.json")
    == CommandResult { stdout: standup_comparison.utf8_lossy() }
}

test "compare names a range of one speed by that speed" with scenarios {
  person = `{"name": "A", "tile": {"height": 90}, "levels": [{"height": 90, "kbps": 50}]}`
  expected = """
    0 kbps: the old formula sends more than is left after audio
      A  old: 90p at 50  ladder: no video
    The selections differ in 1 range, and the old formula chooses poorly in 1.
    """

  source = `{"audio_kbps": 1, "people": [` + person + "]}"
  expect run_on_text(source, "compare call") == printed(expected)
}

test "compare says so if nothing differs" with scenarios {
  source = `{"audio_kbps": 64, "people": []}`
  expect run_on_text(source, "compare call")
    == printed("The selections are the same at every speed.")
}

test "compare leaves no trace of hidden people, and counts one who sends nothing" with scenarios {
  two: List<Level> = [Level { height: 180, kbps: 150 }, Level { height: 360, kbps: 500 }]
  people: List<Person> = [
    needing(720, camera("A hidden screen with a long name", :screen, :hidden)),
    Person { name: "Ann", tile: :height(360), levels: two },
    Person { name: "Guest", tile: :hidden, levels: [] },
    Person { name: "Dark", tile: :height(180), levels: [] },
    Person { name: "Ann", role: :speaker, tile: :hidden, levels: [Level { height: 90, kbps: 30 }] },
    needing(360, camera("Sign", :listener, :height(360))),
    camera("Guest", :listener, :hidden),
  ]

  expected = """
    0 to 63 kbps: the old formula sends more than is left after audio
      Ann   old: 360p at 500   ladder: no video
      Sign  old: 720p at 1500  ladder: no video
    214 to 513 kbps: the old formula gives someone less than the ladder does
      Sign  old: no video  ladder: 180p at 150
    514 to 563 kbps: the old formula does better, with bandwidth that the ladder leaves unused
      Ann  old: 180p at 150  ladder: no video
    564 to 713 kbps: the old formula misses a need that the ladder meets
      Ann   old: 180p at 150  ladder: no video
      Sign  old: 180p at 150  ladder: 360p at 500
    714 to 1063 kbps: the old formula misses a need that the ladder meets
      Sign  old: 180p at 150  ladder: 360p at 500
    1064 to 1563 kbps: the old formula misses a need that the ladder meets
      Ann   old: 180p at 150  ladder: 360p at 500
      Sign  old: 180p at 150  ladder: 360p at 500
    4564 kbps and up: the old formula sends more than a tile can show
      Sign  old: 720p at 1500  ladder: 360p at 500
    The selections differ in 7 ranges, and the old formula chooses poorly in 6.
    """

  sample = Call { audio_kbps: 64, people }
  expect run_on(sample, "compare call") == printed(expected)
}

test "compare --brief prints a line for each run of one verdict" with scenarios {
  expected = """
    0 to 127 kbps: the old formula sends more than is left after audio
    528 to 1327 kbps: the old formula gives someone less than the ladder does
    1628 to 2427 kbps: the old formula does better, with bandwidth that the ladder leaves unused
    2428 to 6127 kbps: the old formula gives someone less than the ladder does
    6128 kbps and up: the old formula sends more than a tile can show
    The selections differ in 5 ranges, and the old formula chooses poorly in 4.
    """

  expect run_tool("compare standup.json --brief") == printed(expected)
}

test "--brief may come before the file" with scenarios {
  expected = """
    0 to 127 kbps: the old formula sends more than is left after audio
    328 to 1127 kbps: the old formula gives someone less than the ladder does
    1128 to 1227 kbps: the old formula does better, with bandwidth that the ladder leaves unused
    1228 to 4127 kbps: the old formula misses a need that the ladder meets
    4128 to 10127 kbps: the old formula gives someone less than the ladder does
    10128 kbps and up: the old formula sends more than a tile can show
    The selections differ in 6 ranges, and the old formula chooses poorly in 5.
    """

  expect run_tool("compare --brief lecture.json") == printed(expected)
}

test "compare --brief shortens slides, a speaker and 24 thumbnails to six lines" with scenarios {
  slides: List<Level> = [
    Level { height: 360, kbps: 200 },
    Level { height: 720, kbps: 800 },
    Level { height: 1080, kbps: 2000 },
  ]

  presenters: List<Person> = [
    needing(720, Person { name: "Slides", role: :screen, tile: :height(1080), levels: slides }),
    camera("Bo", :speaker, :height(360)),
  ]

  expected = """
    0 to 127 kbps: the old formula sends more than is left after audio
    328 to 1077 kbps: the old formula gives someone less than the ladder does
    1078 to 20927 kbps: the old formula misses a need that the ladder meets
    20928 to 52127 kbps: the old formula gives someone less than the ladder does
    52128 kbps and up: the old formula sends more than a tile can show
    The selections differ in 5 ranges, and the old formula chooses poorly in 5.
    """

  thumbnails = List.filled_by(24, who => camera("P{who}", :listener, :height(180)))
  sample = Call { audio_kbps: 128, people: presenters + thumbnails }
  expect squeezed_output(sample, "compare call").lines().size == 422
  expect run_on(sample, "compare call --brief") == printed(expected)
}

test "each form counts the ranges that it prints" with scenarios {
  full = """
    500 to 1499 kbps: the old formula sends more than a tile can show
      Ann  old: 360p at 500  ladder: 180p at 150
    1500 kbps and up: the old formula sends more than a tile can show
      Ann  old: 720p at 1500  ladder: 180p at 150
    The selections differ in 2 ranges, and the old formula chooses poorly in 2.
    """

  brief = """
    500 kbps and up: the old formula sends more than a tile can show
    The selections differ in 1 range, and the old formula chooses poorly in 1.
    """

  sample = Call { audio_kbps: 0, people: [camera("Ann", :listener, :height(180))] }
  expect run_on(sample, "compare call") == printed(full)
  expect run_on(sample, "compare call --brief") == printed(brief)
}

test "compare counts a thousand ranges in plain digits" with scenarios {
  levels =
    List.filled_by(1001, at => Level { height: if at == 0 { 180 } else { 360 }, kbps: 150 + at })
  sample = Call { audio_kbps: 0, people: [Person { name: "A", tile: :height(180), levels }] }
  var expected = ""
  for kbps in 151..=1150 {
    speeds = if kbps == 1150 { "1150 kbps and up" } else { "{kbps} kbps" }
    expected.add("{speeds}: the old formula sends more than a tile can show\n")
    expected.add("  A  old: 360p at {kbps}  ladder: 180p at 150\n")
  }

  expected.add("The selections differ in 1000 ranges, and the old formula chooses poorly in 1000.")
  expect run_on(sample, "compare call") == printed(expected)
}

test "compare --brief counts a thousand ranges in plain digits" with scenarios {
  // The selections agree whenever the ladder has raised both twins, so no ranges are joined.
  twin = samples.staircase("A", :height(1000), 1000)
  expect output_of(Call { audio_kbps: 0, people: [twin, twin] }, "compare call --brief").ends_with(
    "\nThe selections differ in 1000 ranges, and the old formula chooses poorly in 1000.\n"
  )
}

test "compare --brief names a range of one speed by that speed" with scenarios {
  expected = """
    0 kbps: the old formula sends more than is left after audio
    The selections differ in 1 range, and the old formula chooses poorly in 1.
    """

  sample = Call { audio_kbps: 1, people: [camera("Ann", :listener, :height(720))] }
  expect run_on(sample, "compare call --brief") == printed(expected)
}

test "compare --brief says so if nothing differs" with scenarios {
  sample = Call { audio_kbps: 64, people: [camera("Di", :listener, :hidden)] }
  expect run_on(sample, "compare call --brief")
    == printed("The selections are the same at every speed.")
}

test "compare --brief finds no difference if everyone is hidden" with scenarios {
  people: List<Person> = [
    camera("Ann", :speaker, :hidden),
    Person { name: "Bo", tile: :hidden, levels: [] },
  ]
  expect run_on(Call { audio_kbps: 128, people }, "compare call --brief")
    == printed("The selections are the same at every speed.")
}

test "compare --brief doesn't cover speeds at which the selections agree" with scenarios {
  levels: List<Level> = [Level { height: 180, kbps: 150 }, Level { height: 360, kbps: 500 }]
  twin = Person { name: "A", tile: :height(360), levels }
  expected = """
    150 to 299 kbps: the old formula gives someone less than the ladder does
    650 to 999 kbps: the old formula gives someone less than the ladder does
    The selections differ in 2 ranges, and the old formula chooses poorly in 2.
    """

  expect run_on(Call { audio_kbps: 0, people: [twin, twin] }, "compare call --brief")
    == printed(expected)
}

test "compare --brief keeps a gap between ranges of one verdict among others" with scenarios {
  people: List<Person> = [
    camera("Slides", :screen, :height(720)),
    camera("Ann", :listener, :height(180)),
  ]
  expected = """
    0 to 31 kbps: the old formula sends more than is left after audio
    182 to 331 kbps: the old formula gives someone less than the ladder does
    682 to 1031 kbps: the old formula gives someone less than the ladder does
    1032 to 1681 kbps: the old formula sends more than a tile can show
    1682 to 3031 kbps: the old formula gives someone less than the ladder does
    3032 kbps and up: the old formula sends more than a tile can show
    The selections differ in 6 ranges, and the old formula chooses poorly in 6.
    """

  expect run_on(Call { audio_kbps: 32, people }, "compare call --brief") == printed(expected)
}

test "the other commands refuse --brief" with scenarios {
  command = each("needs lecture.json", "ladder lecture.json", "pick lecture.json 500")
  expect run_tool("{command} --brief") == refused("unknown option --brief (see --help)")
}

test "needs lists the speed from which each need is met" with scenarios {
  expected = """
    person  needs        ladder from  old from
    Sign    360p at 500         1578      2628
    Slides  720p at 800         1228      4128
    """

  expect run_tool("needs lecture.json") == printed(expected)
}

test "needs shows the needed level, and leaves out those who can't be seen" with scenarios {
  levels: List<Level> = [
    Level { height: 180, kbps: 100 },
    Level { height: 360, kbps: 300 },
    Level { height: 360, kbps: 450 },
  ]

  people: List<Person> = [
    needing(720, camera("Small", :listener, :height(200))),
    needing(360, camera("Gone", :screen, :hidden)),
    needing(360, Person { name: "Dark", role: :speaker, tile: :height(360), levels: [] }),
    needing(1080, Person { name: "Short", tile: :height(1080), levels }),
    needing(1, camera("Low", :listener, :height(720))),
  ]

  expected = """
    person  needs        ladder from  old from
    Small   360p at 500         1000      2050
    Short   360p at 300          650      1250
    Low     180p at 150          300       650
    """

  expect run_on(Call { audio_kbps: 50, people }, "needs call") == printed(expected)
}

test "needs says never if the highest speed isn't enough" with scenarios {
  low = Level { height: 360, kbps: 100 }
  dearer: List<Level> = [low, Level { height: 720, kbps: 3000000000 }]
  dear: List<Level> = [low, Level { height: 720, kbps: 2000000000 }]
  people: List<Person> = [
    needing(720, Person { name: "A", role: :screen, tile: :height(720), levels: dearer }),
    needing(720, Person { name: "B", tile: :height(720), levels: dear }),
  ]

  expected = """
    person  needs               ladder from    old from
    A       720p at 3000000000   3000000110       never
    B       720p at 2000000000        never  4000000010
    """

  expect run_on(Call { audio_kbps: 10, people }, "needs call") == printed(expected)
}

test "needs says so if nobody has one" with scenarios {
  people: List<Person> = [
    camera("Ann", :listener, :height(180)),
    needing(360, camera("Gone", :listener, :hidden)),
  ]

  expect run_on(Call { audio_kbps: 64, people }, "needs call") == printed("Nobody has a need.")
  expect run_on(Call { audio_kbps: 64, people: [] }, "needs call") == printed("Nobody has a need.")
}

test "needs makes a name safe to print" with scenarios {
  odd = needing(1, camera("A\u{1b}\n", :listener, :height(180)))
  expect squeezed_output(Call { audio_kbps: 0, people: [odd] }, "needs call").lines()[1..]
    == ["A\u{fffd}\u{fffd} 180p at 150 150 150"]
}

test "compare prints what the model finds by trying every speed" (
  audio_kbps: u8,
  sketches: [Sketch; 8],
  size: u8,
) with scenarios {
  // In these calls, nothing changes above 8 + 8 * 18 kbps.
  sample = samples.sketched(audio_kbps % 8, sketches[size % 8..])
  expect squeezed_output(sample, "compare call") == model.comparison(sample, 8 + 8 * 18)
}

test "compare prints what the model finds when people have needs" (
  audio_kbps: u8,
  sketches: [Sketch; 5],
  heights: [Small?; 5],
) with scenarios {
  sample = samples.with_needs(samples.sketched(audio_kbps % 8, sketches), heights)
  expect squeezed_output(sample, "compare call") == model.comparison(sample, 8 + 5 * 18)
}

test "compare --brief prints what the model finds by trying every speed" (
  audio_kbps: u8,
  sketches: [Sketch; 5],
  heights: [Small?; 5],
  size: u8,
) with scenarios {
  first = size % 5
  sample = samples.with_needs(samples.sketched(audio_kbps % 8, sketches[first..]), heights[first..])
  expect squeezed_output(sample, "compare call --brief")
    == model.brief_comparison(sample, 8 + 5 * 18)
}

// What a command prints, and every question that it puts to the C function.
fn output_and_questions(sample: Call, command: Str) -> (Text, List<(u32, List<legacy.Stream>)>) {
  earlier = legacy.Legacy.divide.calls.size
  output = output_of(sample, command)
  asked = legacy.Legacy.divide.calls[earlier..]
  (output, asked.map(question => (question.args.bandwidth_kbps, copy question.args.streams)))
}

test "hidden people change neither what's printed nor what the C function is asked" (
  audio_kbps: u8,
  sketches: [Sketch; 6],
  heights: [Small?; 6],
  hides: [Bool; 6],
) with scenarios {
  sample = samples.with_needs(samples.sketched(audio_kbps % 8, sketches), heights)
  var everyone = List<Person>(), visible = List<Person>()
  for who, person in sample.people {
    if hides[who] or person.tile == :hidden {
      everyone.push(Person { ..person, name: "Hidden, with a long name", tile: :hidden })
    } else {
      everyone.push(person)
      visible.push(person)
    }
  }

  for command in ["compare call", "compare call --brief", "needs call"] {
    expect output_and_questions(Call { ..sample, people: everyone }, command)
      == output_and_questions(Call { ..sample, people: visible }, command)
  }
}

test "pick prints what the model chooses" (audio_kbps: u8, sketches: [Sketch; 8], kbps: u8)
    with scenarios {
  sample = samples.sketched(audio_kbps % 8, sketches)
  expect squeezed_output(sample, "pick call {kbps % 64}") == model.picked(sample, kbps % 64)
}

test "pick prints what the model chooses when people have needs" (
  audio_kbps: u8,
  sketches: [Sketch; 8],
  heights: [Small?; 8],
  kbps: u8,
) with scenarios {
  sample = samples.with_needs(samples.sketched(audio_kbps % 8, sketches), heights)
  expect squeezed_output(sample, "pick call {kbps % 64}") == model.picked(sample, kbps % 64)
}

test "ladder prints each speed at which the model's choice changes" (
  audio_kbps: u8,
  sketches: [Sketch; 8],
) with scenarios {
  sample = samples.sketched(audio_kbps % 8, sketches)
  expect squeezed_output(sample, "ladder call") == model.upgrades(sample, 8 + 8 * 18)
}

test "needs prints what the model finds by trying every speed" (
  audio_kbps: u8,
  sketches: [Sketch; 5],
  heights: [Small?; 5],
) with scenarios {
  sample = samples.with_needs(samples.sketched(audio_kbps % 8, sketches), heights)
  expect squeezed_output(sample, "needs call") == model.needs_met(sample, 8 + 5 * 18)
}

test "every command matches the model when a need is among many levels" with scenarios {
  people: List<Person> = [
    samples.staircase("A", :height(7), 5),
    needing(each(5, 9, 13), samples.staircase("B", :height(11), 12)),
  ]

  sample = Call { audio_kbps: 3, people }
  expect squeezed_output(sample, "compare call") == model.comparison(sample, 3 + 2 * 24)
  expect squeezed_output(sample, "compare call --brief")
    == model.brief_comparison(sample, 3 + 2 * 24)
  expect squeezed_output(sample, "ladder call") == model.upgrades(sample, 3 + 2 * 24)
  expect squeezed_output(sample, "pick call 16") == model.picked(sample, 16)
  expect squeezed_output(sample, "needs call") == model.needs_met(sample, 3 + 2 * 24)
}

test "every command matches the model when people send many levels" with scenarios {
  people: List<Person> = [
    samples.staircase("A", :height(each(4, 12)), 12),
    samples.staircase("B", :height(7), 5),
  ]

  // Nothing changes above 3 + 2 * 24 kbps.
  sample = Call { audio_kbps: 3, people }
  expect squeezed_output(sample, "compare call") == model.comparison(sample, 3 + 2 * 24)
  expect squeezed_output(sample, "compare call --brief")
    == model.brief_comparison(sample, 3 + 2 * 24)
  expect squeezed_output(sample, "ladder call") == model.upgrades(sample, 3 + 2 * 24)
  expect squeezed_output(sample, "pick call 30") == model.picked(sample, 30)
}

test "speeds at and past the 32-bit limit are printed exactly" with scenarios {
  giant = Person { name: "A", tile: :height(90), levels: [Level { height: 90, kbps: 4294967295 }] }
  sample = Call { audio_kbps: 0, people: [giant, Person { ..giant, name: "B" }] }
  expect squeezed_output(sample, "ladder call").lines()[1..]
    == ["4294967295 A listener 90p at 4294967295", "8589934590 B listener 90p at 4294967295"]
  expect squeezed_output(sample, "pick call 4294967295").lines() == [
    "A 90p at 4294967295",
    "B no video",
    "Video takes 4294967295 of the 4294967295 kbps left after audio.",
  ]

  expect squeezed_output(sample, "compare call").lines() == [
    "4294967295 kbps: the old formula gives someone less than the ladder does",
    " A old: no video ladder: 90p at 4294967295",
    "The selections differ in 1 range, and the old formula chooses poorly in 1.",
  ]
}

test "a range that ends just below the highest speed isn't \"and up\"" with scenarios {
  sample = Call { audio_kbps: 4294967295, people: [samples.staircase("A", :height(1), 1)] }
  expect squeezed_output(sample, "compare call").starts_with("1 to 4294967294 kbps: ")
  expect squeezed_output(sample, "compare call --brief").starts_with("1 to 4294967294 kbps: ")
}

test "compare says where the old formula misses a need, and counts that as poor" with scenarios {
  thumbnail: List<Level> = [Level { height: 180, kbps: 150 }]
  slides: List<Level> = [Level { height: 360, kbps: 200 }, Level { height: 720, kbps: 800 }]
  people: List<Person> = [
    Person { name: "Ann", tile: :height(180), levels: thumbnail },
    Person { name: "Cy", role: :screen, tile: :height(720), needs_height: 720, levels: slides },
  ]

  expected = """
    0 to 99 kbps: the old formula sends more than is left after audio
      Ann  old: 180p at 150  ladder: no video
      Cy   old: 720p at 800  ladder: no video
    300 to 399 kbps: the old formula gives someone less than the ladder does
      Cy  old: no video  ladder: 360p at 200
    400 to 499 kbps: the old formula gives someone less than the ladder does
      Ann  old: 180p at 150  ladder: no video
      Cy   old: no video     ladder: 360p at 200
    500 to 899 kbps: the old formula does better, with bandwidth that the ladder leaves unused
      Ann  old: 180p at 150  ladder: no video
    900 to 1049 kbps: the old formula misses a need that the ladder meets
      Ann  old: 180p at 150  ladder: no video
      Cy   old: 360p at 200  ladder: 720p at 800
    1050 to 1699 kbps: the old formula misses a need that the ladder meets
      Cy  old: 360p at 200  ladder: 720p at 800
    The selections differ in 6 ranges, and the old formula chooses poorly in 5.
    """

  sample = Call { audio_kbps: 100, people }
  expect run_on(sample, "compare call") == printed(expected)
}

test "a level that's too tall still does better, if the tile could use more" with scenarios {
  slides: List<Level> = [Level { height: 540, kbps: 400 }, Level { height: 1080, kbps: 5000 }]
  people: List<Person> = [
    Person { name: "Cy", role: :screen, tile: :height(1080), levels: slides },
    camera("Bo", :speaker, :height(360)),
  ]

  expected = """
    3000 to 5149 kbps: the old formula does better, with bandwidth that the ladder leaves unused
     Bo old: 720p at 1500 ladder: 180p at 150
    5150 to
    """

  expect squeezed_output(Call { audio_kbps: 0, people }, "compare call").contains(expected)
}

test "a command's help is printed" with scenarios {
  expected = """
    usage: callshare pick CALL KBPS
    show what the viewer gets at one speed
      -h, --help
    """

  expect run_tool("pick --help") == printed(expected)
}

test "the help lists needs" with scenarios {
  expect run_tool("--help").stdout.contains("\n  needs CALL ")
}

test "the help mentions --brief" with scenarios {
  expect run_tool("--help").stdout.contains("--brief")
  expect run_tool("compare --help").stdout.contains("\n  --brief ")
}

test "a speed that's out of range is refused" with scenarios {
  kbps = each("-1", "4294967296", "fast")
  outcome = run_tool("pick standup.json {kbps}")
  expect outcome.exit_code == 2 and outcome.stdout == ""
}

const every_command: List<Text> = [
  "pick call 1000",
  "ladder call",
  "compare call",
  "compare call --brief",
  "needs call",
]

test "every command refuses a file that isn't there" with scenarios {
  command = each(every_command).replace("call", "x")
  expect run_tool(command) == refused(`"x": no such file or folder`)
}

// call_file.tests has the rules for these messages. Here each kind has to reach the user unchanged.
test "every command refuses a bad file with its name and the reason" with scenarios {
  source = each(
    `{"audio_kbps": -1, "people": []}`,
    `{"audio_kbps": 0, "people": [], "peple": []}`,
    `{"audio_kbps": 0, "audio_kbps": 1, "people": []}`,
    call_with_tile(`"hidden", "needs_height": 0`),
    call_with_tile("180"),
    call_with_tile(`{"height": 180, "height": 360}`),
    call_with_tile(`{"height": null}`),
    call_with_tile(`{"h\u0065ight": 0}`),
  )

  reason = refusal(source) else panic("the file is fine")
  name = each("call", "./call")
  command = each(every_command).replace("call", name)
  expect run_on_text(source, command) == refused("{name}: {reason}")
}

test "two people may have one name, and every command makes it safe to print" with scenarios {
  twin = camera("A\u{1b}\n", :listener, :height(180))
  command = each("ladder call", "pick call 0", "compare call")
  output = squeezed_output(Call { audio_kbps: 0, people: [twin, twin] }, command)

  // The first twin differs from 150 kbps, and both do in the ranges from 1000 and from 3000.
  expect output.count("A\u{fffd}\u{fffd} ") == if command == "compare call" { 5 } else { 2 }
}

test "a name can't send control characters to the terminal" with scenarios {
  person = `{"name": "A\u001b\n", "tile": "hidden", "levels": []}`
  source = `{"audio_kbps": 0, "people": [` + person + "]}"
  expect run_on_text(source, "pick call 0").stdout.starts_with("A\u{fffd}\u{fffd}  no video\n")
}

test "a reader that goes away ends the tool with 141" with scenarios {
  with_tool(() => {
    process = start_command("ladder standup.json")
    process.close_output()
    expect process.wait_for_exit(1m) == 141
  })
}
