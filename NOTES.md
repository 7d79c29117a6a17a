# Notes

## Open questions
- **May the ladder leave bandwidth unused?** It stops at the first upgrade that doesn't fit, even if
  a later, cheaper one would. Buying the cheaper one would mean taking it back at a higher speed,
  which rule 2 forbids, or making the earlier one wait for more bandwidth. So there are speeds at
  which the old formula does better. If a screen's lowest level is 2,500 kbps, a viewer with 2,499
  left sees nobody, even a speaker who needs 150.
- **Does a sharp screen matter more than seeing everyone?** SPEC.md gives no order. Here everyone
  visible gets their lowest level before a screen or the speaker gets a second. With 48 cameras at
  150 kbps, that holds the screen at its lowest level for 7,200 kbps longer.
- **Is the old function the media team's real one?** None was supplied, so it's written from
  SPEC.md's description: an equal share for each visible person, in unsigned 32-bit kbps. If
  the real one differs, its description in src/legacy.stet has to change with it. `compare` won't
  notice a difference that lies only between the speeds that it asks about.
- **Is it a poor choice to help one person and waste bandwidth on another?** Here it isn't. From
  1628 to 2427 kbps in examples/standup.txt, the old formula "does better" for Bo, though it also
  sends Ann 360p for a 180p tile. The alternative is to count any waste as poor.
- **Should a name's length be limited?** It isn't, and every row is padded to the longest. One name
  of 100 KB among 2,000 people makes `pick` print 200 MB.

## Rules that must always hold
1. My video never takes more than the bandwidth that's left after audio. If audio takes it all, I
   get no video.
2. More bandwidth never lowers anyone's quality, when everything else stays the same.
3. Someone I've hidden gets no video.
4. Nobody is assigned a level that they don't send.
5. Shared screens come before the speaker, and the speaker before the rest. Nobody gets a level
   that's taller than the first to fill their tile.
6. The comparison is exact: a speed is in a printed range if, and only if, the two selections differ
   at that speed.

## Other rules
- Several people may be screens or speakers at once. Someone who shares a screen while speaking is
  listed as a screen.
- A hidden screen or speaker is hidden like anyone else.
- A visible person may send no levels. They get no video, but the old formula still counts their share.
- Names are only labels, so two people may have the same one. Control characters in them print as U+FFFD.
- A call file with an unknown or repeated field is refused.
- `compare` starts a new range wherever either selection changes, even if the verdict doesn't. "And up"
  means up to 4,294,967,295 kbps. It exits with 0 whether or not the selections differ.
- `ladder` lists an upgrade even if it needs more than 4,294,967,295 kbps, so that no speed reaches it.
