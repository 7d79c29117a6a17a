# Notes

## Open questions
None.

## Rules that must always hold
1. The viewer's video never takes more than the bandwidth that's left after audio. If audio takes it
   all, there's no video.
2. More bandwidth never lowers anyone's quality, when everything else stays the same.
3. A hidden person gets no video, even if they're a screen or a speaker. Adding or removing hidden
   people never changes what `compare` prints.
4. Nobody is assigned a level that they don't send, or one that's taller than the first to fill their
   tile, whatever they need.
5. Within each stage of the ladder, shared screens come before the speaker, and the speaker before
   the rest.
6. While any need is unmet, a listener without a need gets no video, a screen or speaker without one
   gets at most their lowest level, and nobody with one gets more than their needed level. That holds
   even for a need that no speed can meet.
7. The comparison is exact in both forms: a speed is in a printed range if, and only if, the two
   selections differ at that speed. Each range of the full form lies within exactly one range of the
   brief form, which has the same verdict.
8. The speeds that `needs` prints are exact: the need is met there and at every higher speed, and
   isn't met at one kbps less.

## Other rules
- Several people may be screens or speakers at once. Someone who shares a screen while speaking is
  listed as a screen.
- A visible person may send no levels. They get no video, but the old formula still counts their share.
- Names are only labels, so two people may have the same one. They have no length limit. Control
  characters in them print as U+FFFD.
- A call file with an unknown or repeated field is refused. So is a `needs_height` of `null`, or a
  bad one on someone who's hidden or sends no levels.
- A tile that's neither `"hidden"` nor an object whose only field is `height` is told that it `must be
  "hidden" or like {"height": 360}, with no other field`, whatever the order of its fields. A repeated
  `height` `appears twice`, unless the first has a bad value, which is then reported, as for `kbps`.
- `ladder` lists an upgrade even if it takes more than 4,294,967,295 kbps, so that no speed reaches it.
- The old formula "misses a need" if it misses one that the ladder meets, even where it meets another
  that the ladder doesn't. Helping one person while wasting bandwidth on another still "does better".
- The full form of `compare` starts a new range wherever either selection changes, even if the verdict
  doesn't. The brief form joins ranges whoever is affected in each. In both, "and up" means up to
  4,294,967,295 kbps.
- Every number on standard output is in plain digits, including both counts in `compare`'s last line.
- `compare` exits with 0 whether or not the selections differ, and `needs` whether or not the needs
  can be met.
- With 49 visible people among 100,000, who all send nine levels, either form of `compare` answers in
  under two seconds and 150 MB, wherever the hidden people are in the file.
