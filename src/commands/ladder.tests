// What `ladder` prints.
import server/scenarios
import /src/main { printed, run_tool }

test "ladder lists each upgrade with the speed that it needs" with scenarios {
  expected = """
    from kbps  person  role      gets
          528  Cy      screen    540p at 400
          678  Bo      speaker   180p at 150
          828  Ann     listener  180p at 150
         2428  Cy      screen    1080p at 2000
         2778  Bo      speaker   360p at 500
    """

  expect run_tool("ladder standup.json") == printed(expected)
}

test "ladder meets the needs before the other listeners are seen" with scenarios {
  expected = """
    from kbps  person  role      gets
          328  Slides  screen    360p at 200
          478  Bo      speaker   180p at 150
          628  Sign    listener  180p at 150
         1228  Slides  screen    720p at 800
         1578  Sign    listener  360p at 500
         1728  Di      listener  180p at 150
         1878  Ann     listener  180p at 150
         3078  Slides  screen    1080p at 2000
         3428  Bo      speaker   360p at 500
         4428  Bo      speaker   720p at 1500
         4778  Di      listener  360p at 500
    """

  expect run_tool("ladder lecture.json") == printed(expected)
}
