#!/bin/sh
# Runs `needs` on a call of 100,000 people, who all have a need. They share ten rates, so this is
# quick unless the C function is asked again for each person.
set -eu

awk 'BEGIN {
  printf "{\"audio_kbps\": 128, \"people\": ["
  for (i = 0; i < 100000; i++) {
    printf "%s{\"name\": \"P%d\", \"tile\": {\"height\": 720}, \"needs_height\": 360,", i ? "," : "", i
    printf "\"levels\": [{\"height\": 180, \"kbps\": 100}, {\"height\": 360, \"kbps\": %d},", 500 + i % 10
    printf "{\"height\": 720, \"kbps\": 1500}]}"
  }
  print "]}"
}' > call.json

# The ladder gives everyone their lowest level, and then meets the needs in the file's order.
awk 'BEGIN {
  print "person needs ladder from old from"
  paid = 128 + 100000 * 100
  for (i = 0; i < 100000; i++) {
    rate = 500 + i % 10
    paid += rate - 100
    printf "P%d 360p at %d %d %d\n", i, rate, paid, 128 + 100000 * rate
  }
}' > expected
"$PROGRAM" needs call.json > out
tr -s ' ' < out | cmp - expected

# One kbps short of the last need, it's the only one that's unmet, and nobody has more than theirs.
"$PROGRAM" pick call.json 50450127 > out
test "$(grep needs out)" = 'P99999  180p at 100  needs 360p at 509'
test "$(grep -c '  360p at ' out)" -eq 99999
