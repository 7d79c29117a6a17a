# callshare

callshare decides what video one viewer of a call gets, when there isn't bandwidth for all of it. It
also finds the exact connection speeds at which the media team's old formula chooses differently.

Each person in a call sends their video at a few *levels*, each with a height in pixels and a rate in
kbps, such as 360p at 500. The viewer sees each person in a *tile* of some height, or has hidden them.
A person may also have a *need*, which is the height at which their video becomes useful, as for
slides or a sign language interpreter. A *selection* gives each person one of their levels, or no video.

There are two ways to make a selection from the bandwidth that's left after audio:
- The *old formula*, in c/equal_share.c, gives each visible person the best level that fits an equal
  share. When audio alone exceeds the bandwidth, its subtraction underflows and it sends far too much.
- The *ladder* replaces it. It puts all the useful upgrades in one order, which favors needs, shared
  screens, the speaker and large tiles, and makes them until one doesn't fit.

## Running it
Run `stet build`, which needs a C compiler. It writes tmp/main, and the folder main.foreign beside it.
Keep the two together: without main.foreign every command, even `--help`, stops with a message and exit
code 2.

Every command reads a call file, which describes the call as one viewer sees it. In this one, Ann is
in a small tile, and Bo is speaking and needs 360p.

    $ cat examples/interview.json
    {
      "audio_kbps": 64,
      "people": [
        {
          "name": "Ann", "tile": {"height": 180},
          "levels": [{"height": 180, "kbps": 150}, {"height": 360, "kbps": 500}]
        },
        {
          "name": "Bo", "role": "speaker", "tile": {"height": 360}, "needs_height": 360,
          "levels": [{"height": 180, "kbps": 150}, {"height": 360, "kbps": 500}]
        }
      ]
    }

`compare` prints each range of speeds in which the two selections differ, and who is affected.

    $ tmp/main compare examples/interview.json
    0 to 63 kbps: the old formula sends more than is left after audio
      Ann  old: 360p at 500  ladder: no video
      Bo   old: 360p at 500  ladder: no video
    214 to 363 kbps: the old formula gives someone less than the ladder does
      Bo  old: no video  ladder: 180p at 150
    364 to 563 kbps: the old formula does better, with bandwidth that the ladder leaves unused
      Ann  old: 180p at 150  ladder: no video
    564 to 713 kbps: the old formula misses a need that the ladder meets
      Ann  old: 180p at 150  ladder: no video
      Bo   old: 180p at 150  ladder: 360p at 500
    714 to 1063 kbps: the old formula misses a need that the ladder meets
      Bo  old: 180p at 150  ladder: 360p at 500
    1064 kbps and up: the old formula sends more than a tile can show
      Ann  old: 360p at 500  ladder: 180p at 150
    The selections differ in 6 ranges, and the old formula chooses poorly in 5.

Each range includes both ends. This call shows all five verdicts, and a range gets the first of them
that applies, in this order: the old formula sends more than is left after audio, misses a need, gives
someone less, does better, or sends more than a tile can show. All but "does better" count as poor
choices.

`--brief`, before or after the file, leaves out the tables and joins ranges that touch and have the
same verdict. Two ranges stay apart if the selections agree at any speed between them. The last line
counts the ranges as they're printed.

    $ tmp/main compare examples/interview.json --brief
    0 to 63 kbps: the old formula sends more than is left after audio
    214 to 363 kbps: the old formula gives someone less than the ladder does
    364 to 563 kbps: the old formula does better, with bandwidth that the ladder leaves unused
    564 to 1063 kbps: the old formula misses a need that the ladder meets
    1064 kbps and up: the old formula sends more than a tile can show
    The selections differ in 5 ranges, and the old formula chooses poorly in 4.

`ladder` lists the upgrades, with the speed from which the viewer gets each.

    $ tmp/main ladder examples/interview.json
    from kbps  person  role      gets
          214  Bo      speaker   180p at 150
          564  Bo      speaker   360p at 500
          714  Ann     listener  180p at 150

`pick` shows the ladder's selection at one speed, and any need that's unmet there.

    $ tmp/main pick examples/interview.json 500
    Ann  no video
    Bo   180p at 150  needs 360p at 500
    Video takes 150 of the 436 kbps left after audio.

`needs` gives the lowest speed from which each way of choosing meets a person's need and goes on
meeting it, or `never` if the need is unmet at 4,294,967,295 kbps.

    $ tmp/main needs examples/interview.json
    person  needs        ladder from  old from
    Bo      360p at 500          564      1064

There are two larger calls in examples/, and examples/standup.txt is the comparison for one of them.

A bad argument or call file ends the tool with exit code 2, and lost output with 3. If the reader closes
the pipe early, as `head` may, the exit code is 141.

### The call file
Speeds are whole kbps, up to 4,294,967,295, since the C function counts in 32 bits. A height or a
level's kbps is at least 1.

| Field | Meaning |
|-|-|
| `audio_kbps` | All the audio that the viewer receives |
| `people[].name` | A label for the output |
| `people[].role` | `"screen"`, `"speaker"` or, by default, `"listener"` |
| `people[].tile` | `{"height": 360}`, in pixels, or `"hidden"` |
| `people[].needs_height` | Optional. The height that their video needs, in pixels |
| `people[].levels` | What they send, as `{"height": 180, "kbps": 150}`. Each has more kbps than the one before, and at least its height |

A tile of any other shape is refused with a message that names it, as in `people[2].tile`, and shows
what to write.

Take the least of a person's `needs_height`, their tile's height and their tallest level's height.
Their *needed level* is the first that's at least that tall, and their need is *met* when they get
that level or a later one. Someone who's hidden, or sends no levels, has no need.

### The ladder's order
An upgrade raises one visible person by one level. Levels that are taller than the first to fill the
person's tile are left out. The rest are ordered by these rules, where each breaks the ties of the last:
1. The four stages go in order:
   1. The lowest level of each screen, each speaker, and each listener with a need.
   2. The further upgrades of those with a need, up to their needed level.
   3. The lowest level of each other listener.
   4. All the rest.
2. Screens come before speakers, and speakers before listeners.
3. The tile whose height most exceeds that of its present video comes first.
4. People go in the file's order.

The viewer gets upgrades from the start of the ladder, until one doesn't fit. The rest of the bandwidth
stays unused, even if a later and cheaper upgrade would fit in it.

## What's proved, and what's only tested
**These are proved** for every call, as it was read, whenever a command runs to its end. "The old
formula" here is its description in src/legacy.stet, and not the C code. The proofs settle which ranges,
rows and verdicts are printed, but not how they're turned into text.
- The ladder's video never exceeds the bandwidth left after audio, and more bandwidth never lowers
  anyone's quality.
- The ladder gives a hidden person no video. It gives nobody a level that they don't send, or one that's
  taller than the first to fill their tile. Everyone gets the best level for their tile, unless the next
  upgrade doesn't fit.
- The ladder follows the four rules above, and each needed level is the one described. While any need is
  unmet, nobody gets an upgrade from stage 3 or 4.
- `pick` has a row for each person, with the ladder's choice and any unmet need. `ladder` has a row for
  each upgrade, in order.
- In both forms of `compare`, a speed is in a range if, and only if, the selections differ there. The
  ranges ascend without overlapping, and each verdict is right at every speed of its range. Leaving out
  the hidden people, as `compare` does, changes neither selection for anyone.
- A table in the full form lists just the people whose video differs, with both selections. The brief
  form puts each full range within one range of the same verdict, and joins all that it can.
- The verdicts are fair. The old formula sends more than is left only in the underflow, and misses a
  need only if someone's video is missing or too short. It does better only with video that fits, and
  sends more than a tile can show only if the ladder already fills it.
- `needs` has a row for just the people with a need. Both of its speeds are exact, and so is `never`.
- Unless a closed pipe or a panic stops it, the tool exits with 3 exactly when writing its output fails.

**The C code is checked as it runs,** in a sandbox, and nothing is proved of it. Each of its answers
has to match the description, or the tool panics with exit code 101. Both forms of `compare` ask it
about both ends of every full range and of every gap. `needs` asks about each speed under "old from",
the one below it, and 4,294,967,295 kbps. Neither tells it about hidden people.

**These are only tested:**
- The C code follows the description at the other speeds, and gives hidden people no video and no share.
- The printed text has the right names, numbers, totals and counts, and no full range is split
  needlessly. Every command is compared with a slow model, on generated calls of up to eight people and
  on calls with up to twelve levels. The scripts in test/ check calls of up to 100,000 people.
- Adding or removing hidden people never changes what `compare` prints.
- Each command runs to its end, and asks the C function about the speeds named above.
- The file and the arguments are read rightly, and bad ones get the right message and exit code.

## Time and memory
The time, memory and output of `compare` grow with the number of visible people times the number of
their levels in all. `--brief` makes the same search, so it takes about as long and as much memory.
Hidden people cost `compare` and `needs` little more than reading them does. These calls had tiles of
720, and were measured on four cores, where the longer times varied by half or more:

| Visible | Levels each | Their rates | Hidden | Time | Memory |
|-:|-:|-|-|-:|-:|
| 49 | 9 | the same for all | none | 0.03 s | 4 MB |
| 49 | 9 | the same for all | 99,951 with no levels | 0.04 s | 18 MB |
| 49 | 9 | the same for all | 99,951 with 9 levels | 0.1 s | 73 MB |
| 1,000 | 3 | up to a fifth above 150, 500 and 1500 | none | 2 s | 70 MB |
| 3,000 | 3 | up to a fifth above 150, 500 and 1500 | none | 14 s | 470 MB |
| 49 | 3 | all different | none | 0.1 s | 4 MB |
| 1,000 | 3 | all different | none | 5 s | 115 MB |
| 3,000 | 3 | all different | none | 50 s | 870 MB |
| 1,000 | 9 | all different | none | 12 s | 345 MB |

The memory includes the file, which is read whole. The third call's is 33 MB. Indented by four spaces,
it's 106 MB, and `compare` takes 145 MB.

`needs` asks the C function about fewer speeds. Its time grows with the number of different needed
rates times the number of visible people. If everyone sends three levels and needs a different rate,
1,000 people take 0.1 s and 4 MB, and 10,000 take 12 s and 10 MB. With 99,000 hidden people who send
nine levels, the 1,000 take 0.2 s and 77 MB.

## Finding your way in the code
| In src/ | What it holds |
|-|-|
| main.stet, report.stet | The commands, and the text that they print |
| call.stet, call_file.stet | A call, and how its file is read |
| ladder.stet, legacy.stet | The ladder, and the old formula's description and C port |
| spans.stet, verdicts.stet, compare.stet, brief.stet | How `compare` searches, judges, collects and joins ranges |
| whole_call.stet | The proofs that `compare` may leave out hidden people |
| needs.stet | The speeds that `needs` prints |
| proofs/ | The lemmas. A `proof fn` anywhere else is one of the promises above |
| main.tests, commands/ | The tests that run whole commands |
| model.tests, samples.tests | The slow model, and the calls that tests share |

Check a change with `stet prove --thorough` and `stet test --thorough --scripts`. If you change the C
formula, change its description too, and `stet prove` will say whether the ranges and speeds are still
right.
