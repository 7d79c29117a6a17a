// What `ladder` prints.
import server/scenarios
import /src/call { Call, Level, Person, max_kbps }
import /src/main { printed, run_on, run_tool }
import /src/samples { camera }

test "ladder lists each upgrade with the speed that it needs" with scenarios {
  expected = """
    from kbps  person  role      gets
          528  Cy      screen    540p at 400
          678  Bo      speaker   180p at 150
          828  Ann     listener  180p at 150
         2428  Cy      screen    1080p at 2000
         2778  Bo      speaker   360p at 500
    """

  expect run_tool("ladder standup.json") == printed(expected)
}

test "ladder meets the needs before the other listeners get video" with scenarios {
  expected = """
    from kbps  person  role      gets
          328  Slides  screen    360p at 200
          478  Bo      speaker   180p at 150
          628  Sign    listener  180p at 150
         1228  Slides  screen    720p at 800
         1578  Sign    listener  360p at 500
         1728  Di      listener  180p at 150
         1878  Ann     listener  180p at 150
         3078  Slides  screen    1080p at 2000
         3428  Bo      speaker   360p at 500
         4428  Bo      speaker   720p at 1500
         4778  Di      listener  360p at 500
    """

  expect run_tool("ladder lecture.json") == printed(expected)
}

test "ladder prints only its heading if nobody can get video" with scenarios {
  people: List<Person> = [
    camera("Cy", :screen, :hidden),
    Person { name: "Dark", role: :speaker, tile: :height(360), levels: [] },
  ]

  expect run_on(Call { audio_kbps: 64, people }, "ladder call")
    == printed("from kbps  person  role  gets")
}

test "ladder lists the upgrades that no speed reaches" with scenarios {
  slides: List<Level> = [
    Level { height: 720, kbps: 300 },
    Level { height: 720, kbps: 900 },
    Level { height: 1080, kbps: 2000 },
  ]

  people: List<Person> = [
    Person { name: "Cy", role: :screen, tile: :height(600), levels: slides },
    Person { name: "Cy", tile: :height(90), levels: [Level { height: 90, kbps: max_kbps }] },
  ]

  expected = """
     from kbps  person  role      gets
           310  Cy      screen    720p at 300
    4294967605  Cy      listener  90p at 4294967295
    4294968205  Cy      screen    720p at 900
    """

  expect run_on(Call { audio_kbps: 10, people }, "ladder call") == printed(expected)
}
