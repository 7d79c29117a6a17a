#!/bin/sh
# Runs `compare` and `needs` on webinars of 100,000 people, nearly all of them hidden. Each has to
# print what it does without the audience, and quickly.
set -eu

nine=$(printf '{"height": %d, "kbps": %d},' \
  180 60 180 100 180 150 360 250 360 350 360 500 720 800 720 1100 720 1500)
nine=${nine%,}

# call VISIBLE FIELDS HIDDEN LEVELS
# The visible people are spread through the audience. In FIELDS, %d is a rate that's theirs alone.
call() {
  awk -v visible="$1" -v fields="$2" -v hidden="$3" -v levels="$4" 'BEGIN {
    printf "{\"audio_kbps\": 128, \"people\": ["
    for (i = 0; i < visible; i++) {
      printf "%s{\"name\": \"P%d\", \"tile\": {\"height\": 720}, " fields "}", i ? "," : "", i, 500 + i
      for (; guests < hidden * (i + 1) / visible; guests++) {
        printf ",{\"name\": \"Guest %d\", \"tile\": \"hidden\", \"levels\": [%s]}", guests, levels
      }
    }
    print "]}"
  }'
}

# The limit is on seconds of CPU, so that a busy machine doesn't fail the test.
check() {
  "$PROGRAM" "$@" alone.json > expected
  (ulimit -t 2; "$PROGRAM" "$@" webinar.json > out)
  cmp expected out
}

for audience in '' "$nine"; do
  listener="\"levels\": [$nine]"
  call 49 "$listener" 0 '' > alone.json
  call 49 "$listener" 99951 "$audience" > webinar.json
  check compare --brief
  check compare
  test "$(tail -n 1 out)" = \
    'The selections differ in 441 ranges, and the old formula chooses poorly in 441.'

  needy='"needs_height": 360, "levels": [{"height": 360, "kbps": %d}]'
  call 1000 "$needy" 0 '' > alone.json
  call 1000 "$needy" 99000 "$audience" > webinar.json
  check needs
  test "$(wc -l < out)" -eq 1001
done
