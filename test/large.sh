#!/bin/sh
# Runs each command on a call of 1,000 people, of whom 200 are visible. No two send the same rates,
# so every level starts a range of its own.
set -eu

awk 'BEGIN {
  printf "{\"audio_kbps\": 128, \"people\": ["
  for (i = 0; i < 1000; i++) {
    printf "%s{\"name\": \"P%d\", \"tile\": %s, \"levels\": [", i ? "," : "", i,
      i < 200 ? "{\"height\": 360}" : "\"hidden\""
    printf "{\"height\": 180, \"kbps\": %d}, {\"height\": 360, \"kbps\": %d},", 100 + i, 500 + i
    printf "{\"height\": 720, \"kbps\": %d}]}", 1500 + i
  }
  print "]}"
}' > call.json

# Each visible person has two rungs, and the last needs 128 + (500 + 501 + ... + 699) kbps.
"$PROGRAM" ladder call.json > out
test "$(wc -l < out)" -eq 401
tail -n 1 out | grep -q '^ *120028  P199 '

"$PROGRAM" pick call.json 120028 > out
test "$(tail -n 1 out)" = 'Video takes 119900 of the 119900 kbps left after audio.'

# The old formula's last change is at 128 + 200 * 1699 kbps.
"$PROGRAM" compare call.json > out
grep -q '^0 to 127 kbps: the old formula sends more than is left after audio$' out
grep -q '^339928 kbps and up: the old formula sends more than a tile can show$' out

# Every range has the right speeds and rows. Here the ladder gives out first levels and then second
# ones in the file's order, and the old formula gives a level from 128 + 200 times its rate.
awk 'function video(who, quality) {
  return quality ? 90 * 2 ^ quality "p at " rate[quality] + who : "no video"
}
function range(from, speeds,  who, level, old, ladder, rows) {
  for (who = 0; who < 200; who++) {
    old = ladder = 0
    for (level = 1; level <= 3; level++) {
      if (from < 128 || from >= 128 + 200 * (rate[level] + who)) old = level
      if (level < 3 && from >= needs[who, level]) ladder = level
    }
    if (old != ladder) rows = rows " P" who " old: " video(who, old) " ladder: " video(who, ladder) "\n"
  }
  if (rows) printf "%s\n%s", speeds, rows
}
BEGIN {
  rate[1] = 100; rate[2] = 500; rate[3] = 1500
  paid = 128
  changes[128] = 1
  for (level = 1; level <= 3; level++) for (who = 0; who < 200; who++) {
    changes[128 + 200 * (rate[level] + who)] = 1
    if (level < 3) {
      paid += level == 1 ? 100 + who : 400
      needs[who, level] = paid
      changes[paid] = 1
    }
  }
  from = 0
  for (kbps = 1; kbps <= 339928; kbps++) if (kbps in changes) {
    range(from, (from == kbps - 1 ? from : from " to " kbps - 1) " kbps")
    from = kbps
  }
  range(from, from " kbps and up")
}' > expected
sed '$d; s/: the old formula .*//' out | tr -s ' ' | cmp - expected

# The ladder runs ahead from its first rung, at 128 + 100 kbps. The old formula catches up when it
# gives the last person 360p, at 128 + 200 * 699, and first sends a 720p at 128 + 200 * 1500.
"$PROGRAM" compare call.json --brief > out
diff - out <<'END'
0 to 127 kbps: the old formula sends more than is left after audio
228 to 139927 kbps: the old formula gives someone less than the ladder does
300128 kbps and up: the old formula sends more than a tile can show
The selections differ in 3 ranges, and the old formula chooses poorly in 3.
END

"$PROGRAM" needs call.json > out
test "$(cat out)" = 'Nobody has a need.'

# If everyone needs 360p, there's a row for just the visible people. The ladder gives them all 180p,
# for 100 + 101 + ... + 299 kbps, and then meets the needs in the file's order.
sed 's/"tile"/"needs_height": 360, &/g' call.json > needy.json
awk 'BEGIN {
  print "person needs ladder from old from"
  for (who = 0; who < 200; who++) {
    rate = 500 + who
    printf "P%d 360p at %d %d %d\n", who, rate, 128 + 39900 + 400 * (who + 1), 128 + 200 * rate
  }
}' > expected
"$PROGRAM" needs needy.json > out
tr -s ' ' < out | cmp - expected
