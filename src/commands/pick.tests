// What `pick` prints.
import server/scenarios
import /src/call { Call, Level, Person }
import /src/main { printed, run_on, run_tool }
import /src/samples { camera, needing }

test "pick shows what each person gets" with scenarios {
  expected = """
    Ann  180p at 150
    Bo   180p at 150
    Cy   1080p at 2000
    Di   no video
    Video takes 2300 of the 2372 kbps left after audio.
    """

  expect run_tool("pick standup.json 2500") == printed(expected)
}

test "pick shows a need that's unmet, and not one that's met" with scenarios {
  expected = """
    Ann     no video
    Sign    180p at 150  needs 360p at 500
    Bo      180p at 150
    Slides  720p at 800
    Di      no video
    Video takes 1100 of the 1449 kbps left after audio.
    """

  expect run_tool("pick lecture.json 1577") == printed(expected)
  expect not run_tool("pick lecture.json 1578").stdout.contains("needs")
}

test "pick lines up the needs, and ends no line in spaces" with scenarios {
  expected = """
    Ann     no video
    Sign    no video     needs 360p at 500
    Bo      no video
    Slides  360p at 200  needs 720p at 800
    Di      no video
    Video takes 200 of the 200 kbps left after audio.
    """

  expect run_tool("pick lecture.json 328") == printed(expected)
}

test "pick gives no video if audio takes it all, and a hidden person has no need" with scenarios {
  people: List<Person> = [
    needing(360, camera("Bo", :speaker, :height(360))),
    needing(360, camera("Di", :listener, :hidden)),
  ]

  expected = """
    Bo  no video  needs 360p at 500
    Di  no video
    Video takes 0 of the 0 kbps left after audio.
    """

  expect run_on(Call { audio_kbps: 128, people }, "pick call 100") == printed(expected)
}

test "pick leaves bandwidth unused behind a screen that doesn't fit" with scenarios {
  slides: List<Level> = [Level { height: 1080, kbps: 2500 }]
  people: List<Person> = [
    camera("Bo", :speaker, :height(360)),
    Person { name: "Cy", role: :screen, tile: :height(1080), levels: slides },
  ]

  expected = """
    Bo  no video
    Cy  no video
    Video takes 0 of the 2499 kbps left after audio.
    """

  expect run_on(Call { audio_kbps: 64, people }, "pick call 2563") == printed(expected)
}

test "pick lines up a name that has control characters" with scenarios {
  people: List<Person> = [
    camera("A\u{1b}\n", :listener, :height(180)),
    camera("Bea", :listener, :height(180)),
  ]

  expected = """
    A\u{fffd}\u{fffd}  180p at 150
    Bea  no video
    Video takes 150 of the 299 kbps left after audio.
    """

  expect run_on(Call { audio_kbps: 0, people }, "pick call 299") == printed(expected)
}
