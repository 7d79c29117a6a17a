// What `needs` prints.
import server/scenarios
import /src/call { Call, Level, Person }
import /src/main { printed, run_on, run_tool }
import /src/samples { camera, needing }

test "needs lists the speed from which each need is met" with scenarios {
  expected = """
    person  needs        ladder from  old from
    Sign    360p at 500         1578      2628
    Slides  720p at 800         1228      4128
    """

  expect run_tool("needs lecture.json") == printed(expected)
}

test "needs shows the needed level, and leaves out those who can't get video" with scenarios {
  levels: List<Level> = [
    Level { height: 180, kbps: 100 },
    Level { height: 360, kbps: 300 },
    Level { height: 360, kbps: 450 },
  ]

  people: List<Person> = [
    needing(720, camera("Small", :listener, :height(200))),
    needing(360, camera("Gone", :screen, :hidden)),
    needing(360, Person { name: "Dark", role: :speaker, tile: :height(360), levels: [] }),
    needing(1080, Person { name: "Short", tile: :height(1080), levels }),
    needing(1, camera("Low", :listener, :height(720))),
  ]

  expected = """
    person  needs        ladder from  old from
    Small   360p at 500         1000      2050
    Short   360p at 300          650      1250
    Low     180p at 150          300       650
    """

  expect run_on(Call { audio_kbps: 50, people }, "needs call") == printed(expected)
}

test "needs says never if the highest speed isn't enough" with scenarios {
  low = Level { height: 360, kbps: 100 }
  dearer: List<Level> = [low, Level { height: 720, kbps: 3000000000 }]
  dear: List<Level> = [low, Level { height: 720, kbps: 2000000000 }]
  people: List<Person> = [
    needing(720, Person { name: "A", role: :screen, tile: :height(720), levels: dearer }),
    needing(720, Person { name: "B", tile: :height(720), levels: dear }),
  ]

  expected = """
    person  needs               ladder from    old from
    A       720p at 3000000000   3000000110       never
    B       720p at 2000000000        never  4000000010
    """

  expect run_on(Call { audio_kbps: 10, people }, "needs call") == printed(expected)
}

test "needs says so if nobody has one" with scenarios {
  people: List<Person> = [
    camera("Ann", :listener, :height(180)),
    needing(360, camera("Gone", :listener, :hidden)),
  ]

  expect run_on(Call { audio_kbps: 64, people }, "needs call") == printed("Nobody has a need.")
  expect run_on(Call { audio_kbps: 64, people: [] }, "needs call") == printed("Nobody has a need.")
}
