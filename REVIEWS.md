# Reviews

## 2027-01-08, at 0f98938
No bug was found.

### What I tried
- All four commands and `--brief` on 3,000 random calls, against a separate model of the rules. Every
  output matched byte for byte. The calls had up to seven people or none, ties, levels of equal height,
  hidden people, people with no levels, needs above the tile, the largest height, and audio and rates
  from the least up to 4,294,967,295, so that the selection also changes inside the underflow.
- Files that are empty, cut short, doubled, linked, piped, or replaced during a run; the tool's own
  output; repeated, unknown and null fields; numbers that aren't whole or are out of range; and names
  that are empty, wide, right-to-left, a megabyte long or full of control characters.
- `--brief` in each position, twice, as a file's name and on the other commands; bad speeds; a closed
  output (exit 3) and a closed pipe (141). A run that was paused for 70 s gave the same answer, and one
  whose C process was killed printed no ranges and exited with 101.
- Large calls. `compare --brief` took 3 s for 1,000 visible people (no longer than the full form), 20 s
  for 3,000, 20 s for 49 among 100,000, and 0.4 s for one person with 10,000 levels. The 3,000 took
  about 500 MB, where README.md says 400 for `compare`. `needs` took under a second for each of the
  first three.

### For the owner to decide
**Should `--brief` join ranges across speeds at which the selections agree?** This is the open question
in NOTES.md, and the program does as it says there. Take no audio and two 360p tiles, each sent 180p at
150 and 360p at 500:

    150 to 299 kbps: the old formula gives someone less than the ladder does
    650 to 999 kbps: the old formula gives someone less than the ladder does
    The selections differ in 2 ranges, and the old formula chooses poorly in 2.

The ticket, as written, asks for one range, `150 to 999 kbps`, and counts of 1. That would blame the old
formula for 300 to 649, where the two agree, and SPEC.md asks for exact speeds, so I don't count it as a
bug. But it's common: the two readings differed for 148 of 300 random calls with a screen, a speaker and
up to 24 listeners, at rates within a fifth of 150, 500 and 1,500. Keeping the ranges apart added at
most three lines, and no output had more than seven ranges.

## 2027-01-09, at e7a150c
No bug was found. I looked where the review above didn't.

### What I tried
- All four commands and `--brief` on 1,000 random calls of 9 to 130 people, with up to 16 levels each,
  against a new model that gets the old formula's answers from c/equal_share.c itself. For 217 calls it
  tried every speed up to the last change. Everything matched, with the padding of columns ignored.
- About 75 ways to write or miswrite a call: missing fields, other shapes of `tile` and `role`, misspelled
  or escaped field names, a byte order mark, UTF-16, Latin-1, half a surrogate pair, and a million levels
  of nesting. Each was read rightly, or refused with exit code 2.
- Names with accents, emoji, Indic and Thai letters, line separators, trailing spaces, or the report's own
  words. None broke a row, and no line ended in spaces. File names that are odd or aren't UTF-8 worked.
- Running it through a link, renamed, with no environment or standard input, from a deleted folder, on one
  core, and 64 at a time. With main.foreign missing or cut short, it says so and exits with 2.
- A pipe whose writer or reader stalls for one or two minutes, a named pipe, and a nonblocking output, which
  all gave the whole answer. An output file that fills partway exits with 3.
- Changing the C formula, in a copy. Mending the underflow stops `compare` with 101 before it prints
  anything, and an off-by-one stops `needs` too. A change at just one speed inside a range goes unnoticed,
  as README.md warns. The committed C has no such speed.

### For the owner to decide
**Does `compare` need to be quick for a large webinar?** README.md says that hidden people slow it, and they
do so even if they send nothing. Take 49 visible people with nine levels each (three heights at three frame
rates). `compare --brief` takes 0.06 s and 13 MB. Add 99,951 hidden people with `"levels": []`, and it
prints the same four lines after 28 to 48 s, using about 1 GB, where README.md's example has 400 MB. Among
1,000 people who all send nine levels it takes 0.3 s, and among 10,000 it takes 4 s. I don't count it as a
bug, since the answer is right, the cost is documented, and it stayed under a minute. Leaving hidden people
out of the file avoids it.
