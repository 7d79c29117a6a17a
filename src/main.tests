// These helpers run the real main on a simulated machine. The tests here are about what the
// commands share: the help, bad arguments and files, the highest speeds, names and a closed pipe.
// Those in commands/ are about what each one prints.
import json
import server/scenarios { CommandResult, run_command, start_command, write_file }
import ./call { Level, Person }
import ./call_file { call_with_tile, refusal }
import ./samples { camera, needing }

const standup: [u8] = embed "../examples/standup.json"
const lecture: [u8] = embed "../examples/lecture.json"

fn with_tool(scene: fn()) {
  scenarios.run(main, autostart: false, () => {
    write_file("standup.json", standup)
    write_file("lecture.json", lecture)
    scene()
  })
}

// Runs a command in a folder that has the example calls, and `source` in a file named "call".
pub fn run_on_text(source: Str, command: Str) -> CommandResult {
  var outcome = CommandResult {}
  with_tool(() => {
    write_file("call", source)
    outcome = run_command(command)
  })

  outcome
}

pub fn run_on(sample: Call, command: Str) -> CommandResult {
  run_on_text(json.encode(sample), command)
}

// Runs a command that needs no call but the examples.
pub fn run_tool(command: Str) -> CommandResult { run_on_text("", command) }

// What's printed by a command that has to succeed.
pub fn output_of(sample: Call, command: Str) -> Text {
  outcome = run_on(sample, command)
  expect outcome.exit_code == 0 and outcome.stderr == ""
  outcome.stdout
}

// The same, with each run of spaces squeezed to one, so that the widths of columns don't matter.
pub fn squeezed_output(sample: Call, command: Str) -> Text {
  var output = output_of(sample, command)
  while output.contains("  ") { output = output.replace("  ", " ") }
  output
}

pub fn printed(text: Str) -> CommandResult { CommandResult { stdout: "{text}\n" } }

fn refused(text: Str) -> CommandResult {
  CommandResult { exit_code: 2, stderr: "callshare: {text}\n" }
}

test "a command's help is printed" with scenarios {
  expected = """
    usage: callshare pick CALL KBPS
    show what the viewer gets at one speed
      -h, --help
    """

  expect run_tool("pick --help") == printed(expected)
}

test "the help lists needs" with scenarios {
  expect run_tool("--help").stdout.contains("\n  needs CALL ")
}

test "the help mentions --brief" with scenarios {
  expect run_tool("--help").stdout.contains("--brief")
  expect run_tool("compare --help").stdout.contains("\n  --brief ")
}

test "a speed that's out of range is refused" with scenarios {
  kbps = each("-1", "4294967296", "fast")
  outcome = run_tool("pick standup.json {kbps}")
  expect outcome.exit_code == 2 and outcome.stdout == ""
}

test "the other commands refuse --brief" with scenarios {
  command = each("needs lecture.json", "ladder lecture.json", "pick lecture.json 500")
  expect run_tool("{command} --brief") == refused("unknown option --brief (see --help)")
}

const every_command: List<Text> = [
  "pick call 1000",
  "ladder call",
  "compare call",
  "compare call --brief",
  "needs call",
]

test "every command refuses a file that isn't there" with scenarios {
  command = each(every_command).replace("call", "x")
  expect run_tool(command) == refused(`"x": no such file or folder`)
}

// call_file.tests has the rules for these messages. Here each kind has to reach the user unchanged.
test "every command refuses a bad file with its name and the reason" with scenarios {
  source = each(
    `{"audio_kbps": -1, "people": []}`,
    `{"audio_kbps": 0, "people": [], "peple": []}`,
    `{"audio_kbps": 0, "audio_kbps": 1, "people": []}`,
    call_with_tile(`"hidden", "needs_height": 0`),
    call_with_tile(`"hidden"`).replace("500", "100"),
    call_with_tile("180"),
    call_with_tile(`{"height": 180, "height": 360}`),
    call_with_tile(`{"height": 0, "height": 360}`),
    call_with_tile(`{"height": null}`),
    call_with_tile(`{"h\u0065ight": 0}`),
  )

  reason = refusal(source) else panic("the file is fine")
  name = each("call", "./call")
  command = each(every_command).replace("call", name)
  expect run_on_text(source, command) == refused("{name}: {reason}")
}

test "speeds at and past the 32-bit limit are printed exactly" with scenarios {
  giant = Person { name: "A", tile: :height(90), levels: [Level { height: 90, kbps: 4294967295 }] }
  sample = Call { audio_kbps: 0, people: [giant, Person { ..giant, name: "B" }] }
  expect squeezed_output(sample, "ladder call").lines()[1..]
    == ["4294967295 A listener 90p at 4294967295", "8589934590 B listener 90p at 4294967295"]
  expect squeezed_output(sample, "pick call 4294967295").lines() == [
    "A 90p at 4294967295",
    "B no video",
    "Video takes 4294967295 of the 4294967295 kbps left after audio.",
  ]

  expect squeezed_output(sample, "compare call").lines() == [
    "4294967295 kbps: the old formula gives someone less than the ladder does",
    " A old: no video ladder: 90p at 4294967295",
    "The selections differ in 1 range, and the old formula chooses poorly in 1.",
  ]
}

test "a range that ends just below the highest speed isn't \"and up\"" with scenarios {
  sample = Call { audio_kbps: 4294967295, people: [samples.staircase("A", :height(1), 1)] }
  expect squeezed_output(sample, "compare call").starts_with("1 to 4294967294 kbps: ")
  expect squeezed_output(sample, "compare call --brief").starts_with("1 to 4294967294 kbps: ")
}

test "two people may have one name, and every command makes it safe to print" with scenarios {
  twin = camera("A\u{1b}\n", :listener, :height(180))
  command = each("ladder call", "pick call 0", "compare call")
  output = squeezed_output(Call { audio_kbps: 0, people: [twin, twin] }, command)

  // The first twin differs from 150 kbps, and both do in the ranges from 1000 and from 3000.
  expect output.count("A\u{fffd}\u{fffd} ") == if command == "compare call" { 5 } else { 2 }
}

test "a name can't send control characters to the terminal" with scenarios {
  person = `{"name": "A\u001b\n", "tile": "hidden", "levels": []}`
  source = `{"audio_kbps": 0, "people": [` + person + "]}"
  expect run_on_text(source, "pick call 0").stdout.starts_with("A\u{fffd}\u{fffd}  no video\n")
}

test "needs makes a name safe to print" with scenarios {
  odd = needing(1, camera("A\u{1b}\n", :listener, :height(180)))
  expect squeezed_output(Call { audio_kbps: 0, people: [odd] }, "needs call").lines()[1..]
    == ["A\u{fffd}\u{fffd} 180p at 150 150 150"]
}

test "a reader that goes away ends the tool with 141" with scenarios {
  with_tool(() => {
    process = start_command("ladder standup.json")
    process.close_output()
    expect process.wait_for_exit(1m) == 141
  })
}
