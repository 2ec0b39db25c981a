#!/bin/sh
# A large cylinder box, played for a whole winding: 144 teeth, and 3,600 notes in four voices. This
# is the load that the program is tuned on. The sums are of what it wrote before it was tuned.
set -eu

awk '
  function pitch(n) { return names[n % 12 + 1] (2 + int(n / 12)) }
  function below(n) { seed = (seed * 75 + 74) % 65537; return seed % n }
  function part(word) { print word > "tune" }
  BEGIN {
    split("C C# D D# E F F# G G# A A# B", names)
    for (n = 0; n < 72; n++) {
      printf "%s %s ring=%d recovery=%d load=%d\n", pitch(n), pitch(n),
        8000 - 6000 * n / 71, 250 - 180 * n / 71, 6.5 - 4 * n / 71 > "comb"
    }

    part("tempo 120")
    for (n = 0; n < 960; n++) part(pitch(48 + 5 * n % 24) ":1/4")
    part("voice")
    for (n = 0; n < 720; n++) part(pitch(34 + below(24)) ":1/3")
    part("voice")
    for (n = 0; n < 480; n++) {
      root = 16 + below(18)
      part(pitch(root) "+" pitch(root + 4) "+" pitch(root + 7) ":1/2")
    }

    part("voice")
    for (n = 0; n < 240; n++) {
      root = below(12)
      part(pitch(root) "+" pitch(root + 7))
    }
  }'

"$PROGRAM" tune comb --out box --spring 1800 > printed
cmp printed box/report.txt
cksum box/* > sums
diff - sums <<END
2534470819 109727 box/pins.csv
1286320187 353654 box/pins.svg
2985871333 306 box/report.txt
455435762 192989132 box/sound.wav
END
