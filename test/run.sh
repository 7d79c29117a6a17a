#!/bin/sh
# Tests the output and exit codes of the built program, $PROGRAM. It runs in an empty folder.
set -eu

cat > call.json <<'END'
{"audio_kbps": 64, "people": [
  {"name": "Ann", "tile": {"height": 180},
   "levels": [{"height": 180, "kbps": 150}, {"height": 360, "kbps": 500}]}
]}
END

"$PROGRAM" pick call.json 1000 > out
diff - out <<'END'
Ann  180p at 150
Video takes 150 of the 936 kbps left after audio.
END

code=0
"$PROGRAM" ladder missing.json 2> err || code=$?
test "$code" = 2
grep -qF 'no such file or folder' err
