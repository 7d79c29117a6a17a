# callshare

Divides a viewer's bandwidth among the video streams of a call, by an ordered ladder of upgrades. It
also calls the old C formula (c/equal_share.c), which gives everyone an equal share and underflows
when audio alone exceeds the bandwidth, and finds the exact speeds at which the two differ.

## Running it
`stet build` writes tmp/main, which needs the folder main.foreign beside it. Building needs a C compiler.

    $ tmp/main ladder examples/standup.json
    from kbps  person  role      gets
          528  Cy      screen    540p at 400
          678  Bo      speaker   180p at 150
          828  Ann     listener  180p at 150
         2428  Cy      screen    1080p at 2000
         2778  Bo      speaker   360p at 500

    $ tmp/main pick examples/standup.json 2500
    Ann  180p at 150
    Bo   180p at 150
    Cy   1080p at 2000
    Di   no video
    Video takes 2300 of the 2372 kbps left after audio.

    $ tmp/main compare examples/standup.json | head -n 6
    0 to 127 kbps: the old formula sends more than is left after audio
      Ann  old: 720p at 1500   ladder: no video
      Bo   old: 720p at 1500   ladder: no video
      Cy   old: 1080p at 2000  ladder: no video
    528 to 577 kbps: the old formula gives someone less than the ladder does
      Cy  old: no video  ladder: 540p at 400

The whole comparison is in examples/standup.txt. Each range includes both ends, and has the first of
these verdicts that applies: the old formula sends more than is left after audio, gives someone less
than the ladder does, does better, or sends more than a tile can show. All but the third count as
poor choices. A bad argument or call file exits with 2, and lost output with 3.

The time and output of `compare` grow with the square of the number of visible people. If all their
rates differ, 49 people take under 0.1 s, 1,000 take 7 s, and 3,000 take 36 s and 400 MB.

## The call file
It describes the call as one viewer sees it, as examples/standup.json does. Speeds are whole kbps, up
to 4,294,967,295, since the C function counts in 32 bits.

| Field | Meaning |
|-|-|
| `audio_kbps` | All the audio that the viewer receives |
| `people[].name` | A label for the output |
| `people[].role` | `"screen"`, `"speaker"` or, by default, `"listener"` |
| `people[].tile` | `{"height": 360}`, in pixels, or `"hidden"` |
| `people[].levels` | What they send, as `{"height": 180, "kbps": 150}`. Each needs more kbps than the one before, and at least its height |

## The ladder
An upgrade raises one visible person by one level. Levels that are taller than the first to fill the
person's tile are left out. The rest are ordered by these rules, where each breaks the ties of the last:
1. Everyone's lowest level comes before anyone's second.
2. Screens come before speakers, and speakers before listeners.
3. The tile whose height most exceeds that of its present video comes first.
4. People go in the file's order.

The viewer gets upgrades from the start of the ladder, until one doesn't fit.

## What's proved
For every call and every speed, of the ladder's selection:
- Video never exceeds the bandwidth left after audio, and there's none if audio takes it all.
- More bandwidth never lowers anyone's quality.
- A hidden person gets no video. Nobody gets a level that they don't send, or one that's taller than
  the first to fill their tile.
- Everyone gets the best level for their tile, unless there's a next upgrade that doesn't fit.
- Rules 1 and 2 of the order hold, and within a role a larger tile gets video first.

The spans that `compare` works from cover every speed once, and have the ladder's selection for each.

## What's only tested or checked at run time
- Nothing is proved of the C code, which runs in a sandbox. Each of its answers is checked to be no
  video or a level that's sent.
- The speeds at which the old selection changes are found by binary search. That relies on its
  qualities only rising with the bandwidth, on each side of the underflow. Tests compare the result
  with a sweep of every speed at which a small call can change, and try speeds near the 32-bit limit.
- The rest of rules 3 and 4 is tested against a slow model.
- Reading the file, the verdicts and the printed text are tested.
