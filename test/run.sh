#!/bin/sh
# Tests the output and exit codes of the built program, $PROGRAM. It runs in an empty folder.
set -eu

cat > call.json <<'END'
{"audio_kbps": 64, "people": [
  {"name": "Ann", "tile": {"height": 180},
   "levels": [{"height": 180, "kbps": 150}, {"height": 360, "kbps": 500}]}
]}
END

"$PROGRAM" pick call.json 1000 > out
diff - out <<'END'
Ann  180p at 150
Video takes 150 of the 936 kbps left after audio.
END

"$PROGRAM" compare call.json > out
diff - out <<'END'
0 to 63 kbps: the old formula sends more than is left after audio
  Ann  old: 360p at 500  ladder: no video
564 kbps and up: the old formula sends more than a tile can show
  Ann  old: 360p at 500  ladder: 180p at 150
The selections differ in 2 ranges, and the old formula chooses poorly in 2.
END

code=0
"$PROGRAM" ladder missing.json 2> err || code=$?
test "$code" = 2
grep -qF 'no such file or folder' err

# Output that's lost to a full disk exits with 3.
if [ -w /dev/full ]; then
  for command in 'ladder call.json' 'pick call.json 1000' 'compare call.json' 'needs call.json' \
    'compare call.json --brief' --help 'pick -h'; do
    code=0
    "$PROGRAM" $command > /dev/full 2> err || code=$?
    test "$code" = 3
    grep -qF 'the output is incomplete' err
  done
fi
