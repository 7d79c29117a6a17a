#!/bin/sh
# Runs each command on a call of 1,000 people, of whom 200 are visible. No two send the same rates,
# so every level starts a range of its own.
set -eu

awk 'BEGIN {
  printf "{\"audio_kbps\": 128, \"people\": ["
  for (i = 0; i < 1000; i++) {
    printf "%s{\"name\": \"P%d\", \"tile\": %s, \"levels\": [", i ? "," : "", i,
      i < 200 ? "{\"height\": 360}" : "\"hidden\""
    printf "{\"height\": 180, \"kbps\": %d}, {\"height\": 360, \"kbps\": %d},", 100 + i, 500 + i
    printf "{\"height\": 720, \"kbps\": %d}]}", 1500 + i
  }
  print "]}"
}' > call.json

# Each visible person has two rungs, and the last needs 128 + (500 + 501 + ... + 699) kbps.
"$PROGRAM" ladder call.json > out
test "$(wc -l < out)" -eq 401
tail -n 1 out | grep -q '^ *120028  P199 '

"$PROGRAM" pick call.json 120028 > out
test "$(tail -n 1 out)" = 'Video takes 119900 of the 119900 kbps left after audio.'

# The old formula's last change is at 128 + 200 * 1699 kbps.
"$PROGRAM" compare call.json > out
grep -q '^0 to 127 kbps: the old formula sends more than is left after audio$' out
grep -q '^339928 kbps and up: the old formula sends more than a tile can show$' out
