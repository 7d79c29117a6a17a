// What `pick` prints.
import server/scenarios
import /src/main { printed, run_tool }

test "pick shows what each person gets" with scenarios {
  expected = """
    Ann  180p at 150
    Bo   180p at 150
    Cy   1080p at 2000
    Di   no video
    Video takes 2300 of the 2372 kbps left after audio.
    """

  expect run_tool("pick standup.json 2500") == printed(expected)
}

test "pick shows a need that's unmet, and not one that's met" with scenarios {
  expected = """
    Ann     no video
    Sign    180p at 150  needs 360p at 500
    Bo      180p at 150
    Slides  720p at 800
    Di      no video
    Video takes 1100 of the 1449 kbps left after audio.
    """

  expect run_tool("pick lecture.json 1577") == printed(expected)
  expect not run_tool("pick lecture.json 1578").stdout.contains("needs")
}

test "pick lines up the needs, and ends no line in spaces" with scenarios {
  expected = """
    Ann     no video
    Sign    no video     needs 360p at 500
    Bo      no video
    Slides  360p at 200  needs 720p at 800
    Di      no video
    Video takes 200 of the 200 kbps left after audio.
    """

  expect run_tool("pick lecture.json 328") == printed(expected)
}
