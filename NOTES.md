# Notes

## Open questions
None.

## Rules that must always hold
1. My video never takes more than the bandwidth that's left after audio. If audio takes it all, I
   get no video.
2. More bandwidth never lowers anyone's quality, when everything else stays the same.
3. Someone I've hidden gets no video.
4. Nobody is assigned a level that they don't send.
5. Within each stage of the ladder, shared screens come before the speaker, and the speaker before
   the rest. Nobody gets a level that's taller than the first to fill their tile, whatever they need.
6. The comparison is exact: a speed is in a printed range if, and only if, the two selections differ
   at that speed. That goes for the brief form too.
7. While any need is unmet, a listener without a need gets no video, a screen or speaker without one
   gets at most their lowest level, and nobody with one gets more than their needed level.
8. The speeds that `needs` prints are exact: the need is met there and at every higher speed, and
   isn't met at one kbps less.
9. Each range of the full comparison lies within exactly one range of the brief form, which has the
   same verdict.
10. Adding or removing hidden people never changes what `compare` prints.

## Other rules
- The ladder may leave bandwidth unused, even behind a costly screen. If a screen's lowest level is
  2,500 kbps, a viewer with 2,499 left sees nobody, even a speaker who needs 150.
- Needs decide between a sharp screen and seeing everyone. A screen reaches its needed level before
  listeners without a need are seen, and goes past it only after they all are.
- A need that no speed can meet still comes first, so listeners without a need are then never seen.
- The old formula as written stands for the media team's. `compare` and `needs` stop on an answer
  that doesn't match its description.
- Helping one person while wasting bandwidth on another still "does better".
- The old formula "misses a need" if it misses one that the ladder meets, even where it meets
  another that the ladder doesn't.
- Several people may be screens or speakers at once. Someone who shares a screen while speaking is
  listed as a screen.
- A hidden screen or speaker is hidden like anyone else.
- Hidden people cost `compare` and `needs` little more than reading them does, wherever they are in the
  file and whatever they send. With 49 visible people among 100,000, who all send nine levels, either
  form of `compare` answers in under two seconds and 150 MB.
- A visible person may send no levels. They get no video, but the old formula still counts their share.
- Names are only labels, so two people may have the same one. They have no length limit. Control
  characters in them print as U+FFFD.
- A call file with an unknown or repeated field is refused. So is a `needs_height` of `null`, or a
  bad one on someone who's hidden or sends no levels.
- A tile that's neither `"hidden"` nor an object whose only field is `height` is told that it `must be
  "hidden" or like {"height": 360}, with no other field`, whatever the order of its fields. A repeated
  `height` `appears twice`, unless the first has a bad value, which is then reported, as for `kbps`.
- Without `--brief`, `compare` starts a new range wherever either selection changes, even if the verdict
  doesn't. With it, ranges that touch and have the same verdict are one, whoever is affected in each.
  Ranges with a gap between them stay apart.
- "And up" means up to 4,294,967,295 kbps. `compare` exits with 0 whether or not the selections differ.
- Every number on standard output is in plain digits, including both counts in `compare`'s last line.
- `needs` exits with 0 whether or not the needs can be met.
- `ladder` lists an upgrade even if it needs more than 4,294,967,295 kbps, so that no speed reaches it.
