# callshare

Divides a viewer's bandwidth among the video streams of a call, by an ordered ladder of upgrades. It
also calls the old C formula (c/equal_share.c), which gives everyone an equal share and underflows
when audio alone exceeds the bandwidth, and finds the exact speeds at which the two differ. A call
can say what height someone's video needs, and the ladder then meets those needs early.

## Running it
`stet build` writes tmp/main, which needs the folder main.foreign beside it. Building needs a C compiler.

    $ tmp/main ladder examples/standup.json
    from kbps  person  role      gets
          528  Cy      screen    540p at 400
          678  Bo      speaker   180p at 150
          828  Ann     listener  180p at 150
         2428  Cy      screen    1080p at 2000
         2778  Bo      speaker   360p at 500

    $ tmp/main pick examples/standup.json 2500
    Ann  180p at 150
    Bo   180p at 150
    Cy   1080p at 2000
    Di   no video
    Video takes 2300 of the 2372 kbps left after audio.

    $ tmp/main compare examples/standup.json | head -n 6
    0 to 127 kbps: the old formula sends more than is left after audio
      Ann  old: 720p at 1500   ladder: no video
      Bo   old: 720p at 1500   ladder: no video
      Cy   old: 1080p at 2000  ladder: no video
    528 to 577 kbps: the old formula gives someone less than the ladder does
      Cy  old: no video  ladder: 540p at 400

    $ tmp/main compare examples/standup.json --brief
    0 to 127 kbps: the old formula sends more than is left after audio
    528 to 1327 kbps: the old formula gives someone less than the ladder does
    1628 to 2427 kbps: the old formula does better, with bandwidth that the ladder leaves unused
    2428 to 6127 kbps: the old formula gives someone less than the ladder does
    6128 kbps and up: the old formula sends more than a tile can show
    The selections differ in 5 ranges, and the old formula chooses poorly in 4.

    $ tmp/main needs examples/lecture.json
    person  needs        ladder from  old from
    Sign    360p at 500         1578      2628
    Slides  720p at 800         1228      4128

`needs` gives the lowest speed from which each way of choosing meets a person's need and goes on
meeting it, or `never` if the need is unmet at 4,294,967,295 kbps. `pick` shows an unmet need in a
third column, as in `needs 360p at 500`.

The whole comparison is in examples/standup.txt. Each range includes both ends, and has the first of
these verdicts that applies: the old formula sends more than is left after audio, misses a need that
the ladder meets, gives someone less than the ladder does, does better, or sends more than a tile can
show. All but "does better" count as poor choices.

`--brief`, before or after the file, leaves out the tables and joins ranges that touch and have the
same verdict. Two ranges stay apart if the selections agree at any speed between them. The last line
counts the ranges as they're printed.

A bad argument or call file exits with 2, and lost output with 3. If the reader closes the pipe
early, as `head` may, the exit code is 141.

The time, memory and output of `compare` grow with the number of visible people times the number of
their levels in all. `--brief` makes the same search, so it takes about as long and as much memory.
Hidden people cost little more than reading them does. These calls had tiles of 720, and were measured
on four cores, where the longer times varied by half or more:

| Visible | Levels each | Their rates | Hidden | Time | Memory |
|-:|-:|-|-|-:|-:|
| 49 | 9 | the same for all | none | 0.03 s | 4 MB |
| 49 | 9 | the same for all | 99,951 with no levels | 0.04 s | 18 MB |
| 49 | 9 | the same for all | 99,951 with 9 levels | 0.1 s | 73 MB |
| 1,000 | 3 | up to a fifth above 150, 500 and 1500 | none | 2 s | 70 MB |
| 3,000 | 3 | up to a fifth above 150, 500 and 1500 | none | 14 s | 470 MB |
| 49 | 3 | all different | none | 0.1 s | 4 MB |
| 1,000 | 3 | all different | none | 5 s | 115 MB |
| 3,000 | 3 | all different | none | 50 s | 870 MB |
| 1,000 | 9 | all different | none | 12 s | 345 MB |

The memory includes the file, which is read whole. The third call's is 33 MB. Indented by four spaces,
it's 106 MB, and `compare` takes 145 MB.

`needs` asks the C function about only some of the same speeds. Its time grows with the number of
different needed rates times the number of visible people. If everyone sends three levels and needs a
different rate, 1,000 people take 0.1 s and 4 MB, and 10,000 take 12 s and 10 MB. With 99,000 hidden
people who send nine levels, the 1,000 take 0.2 s and 77 MB.

## The call file
It describes the call as one viewer sees it, as the two calls in examples/ do. Speeds are whole kbps,
up to 4,294,967,295, since the C function counts in 32 bits. A height or a level's kbps is at least 1.

| Field | Meaning |
|-|-|
| `audio_kbps` | All the audio that the viewer receives |
| `people[].name` | A label for the output |
| `people[].role` | `"screen"`, `"speaker"` or, by default, `"listener"` |
| `people[].tile` | `{"height": 360}`, in pixels, or `"hidden"` |
| `people[].needs_height` | Optional. The height that their video needs, in pixels |
| `people[].levels` | What they send, as `{"height": 180, "kbps": 150}`. Each needs more kbps than the one before, and at least its height |

A tile of any other shape is refused with a message that names it, as in `people[2].tile`, and shows
what to write.

Take the least of a person's `needs_height`, their tile's height and their tallest level's height.
Their *needed level* is the first that's at least that tall, and their need is *met* when they get
that level or a later one. Someone who's hidden, or sends no levels, has no need.

## The ladder
An upgrade raises one visible person by one level. Levels that are taller than the first to fill the
person's tile are left out. The rest are ordered by these rules, where each breaks the ties of the last:
1. The four stages go in order:
   1. The lowest level of each screen, each speaker, and each listener with a need.
   2. The further upgrades of those with a need, up to their needed level.
   3. The lowest level of each other listener.
   4. All the rest.
2. Screens come before speakers, and speakers before listeners.
3. The tile whose height most exceeds that of its present video comes first.
4. People go in the file's order.

The viewer gets upgrades from the start of the ladder, until one doesn't fit.

## What's proved
These hold for every call, as it was read, whenever a command runs to its end. They share two limits:
- "The old formula" here is its description in src/legacy.stet, and not the C code.
- The proofs settle which ranges, rows and verdicts are printed. Turning those into text is only
  tested: that a line has the right name, numbers and words, in the right columns, and nothing else.
  So are the totals that end `pick`, and the two counts in the summary that ends `compare`.

**The ladder's selection,** which is the one that `pick` prints, at every speed:
- Video never exceeds the bandwidth left after audio, and there's none if audio takes it all.
- More bandwidth never lowers anyone's quality.
- A hidden person gets no video. Nobody gets a level that they don't send, or one that's taller than
  the first to fill their tile.
- Everyone gets the best level for their tile, unless the ladder's next upgrade doesn't fit.
- All four rules of the order hold, and each person's needed level is the one that's described above.
- While any need is unmet, a listener without a need gets no video, a screen or speaker without one
  gets at most their lowest level, and nobody with one gets more than their needed level.

**`pick`** prints a row for each person, with their own video, and with their needed level if, and only
if, their need is unmet. **`ladder`** prints a row for each upgrade, in order.

**`compare`,** with or without `--brief`:
- It leaves out the hidden people and nobody else, and that changes neither selection for anyone. So
  the rest of this list is true of the whole call.
- A speed is in a printed range if, and only if, the two selections differ there.
- The ranges ascend and don't overlap. Each is printed once, and only the summary follows them.
- A range's verdict is right at every one of its speeds.
- The old formula "sends more than is left after audio" only in the underflow.
- Where it "misses a need", it gives someone with a need no video, or video that's shorter than all
  three of the height they asked for, their tile and what the ladder gives them.
- Where it "does better", its video fits, nobody gets less, and it uses more bandwidth than the ladder.
- Where it "sends more than a tile can show", the ladder already fills the tile of everyone who differs.
- Without `--brief`, a range's table has a row for just the people whose video differs, in the file's
  order. Both selections are right at every speed in the range.
- With `--brief`, no two ranges that touch have the same verdict. Each range of the full form lies
  within exactly one brief range, which has the same verdict.

**`needs`** prints a row for each person with a need, in the file's order, and for nobody else. Both of
a row's speeds are exact: the need is met there and at every higher speed, and isn't met at one kbps
less. The answer is `never` if, and only if, the need is unmet at 4,294,967,295 kbps.

**Lost output.** Unless a closed pipe or a panic stops it, the tool exits with 3 exactly when writing
its output fails.

## What's checked at run time
Nothing is proved of the C code, which runs in a sandbox. Every answer that it gives is checked
against the description, and the tool panics, with exit code 101, if one doesn't match. `compare` asks
it about both ends of every range, and of every gap between ranges. With `--brief` it asks about the
same speeds as without. `needs` asks it about each speed under "old from", the one below it, and
4,294,967,295 kbps. It's told only about the visible people, so these checks wouldn't notice if it
gave hidden people video or a share. If you change the C formula, change the description too, and
`stet prove` will say whether the ranges and speeds are still right.

## What's only tested
- That the C code follows the description at the speeds that it isn't asked about. Tests sweep
  every speed at which a small call can change, and try speeds near the 32-bit limit.
- That the C code gives hidden people no video and no share, which is tested on generated calls.
- That adding or removing hidden people never changes what `compare` prints. That's tested on generated
  calls, and test/webinar.sh checks the output and the time with an audience of 99,951.
- The printed text, including its speeds, levels and totals, and that no range of the full form is split
  needlessly. All four commands and `--brief` are compared with a slow model, src/model.tests, on
  generated calls of up to eight people, and on calls with up to twelve levels. test/large.sh checks
  every range and row of both forms for 200 visible people, and test/many_needs.sh every row of `needs`
  for 100,000.
- That each command runs to its end, and that `compare` and `needs` ask the C function about the
  speeds named above.
- Reading the file and the arguments, the messages for a bad file, and the other exit codes.
