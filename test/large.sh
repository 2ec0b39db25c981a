#!/bin/sh
# Plays the largest comb, with every tooth ringing at once, on a tune of 200,000 notes.
# slow/largest.sh runs this with more notes, and the longest spring and ring.
set -eu
notes=${NOTES:-200000}
spring=${SPRING:-7}
ring=${RING:-5000}

awk -v notes="$notes" -v ring="$ring" '
  function pitch(n) { return names[n % 12 + 1] (2 + int(n % 60 / 12)) }
  BEGIN {
    split("C C# D D# E F F# G G# A A# B", names)
    for (n = 0; n < 1000; n++) print pitch(n), "load=0 recovery=1 ring=" ring > "comb"
    print "tempo 10000" > "tune"
    for (n = 0; n < notes; n++) print pitch(7 * n) > "tune"
  }'

"$PROGRAM" tune comb --out box --spring "$spring" > printed
grep -qx "Pins: $notes" printed
grep -qx 'Plays per winding: 0' printed
test "$(wc -l < box/pins.csv)" = $((notes + 1))
test "$(cut -d, -f2 box/pins.csv | sort -u | wc -l)" = 1001
test "$(wc -c < box/sound.wav)" -gt $((spring * 96000))

# The same on the largest cylinder, with a drill that's too wide for some of its notes.
"$PROGRAM" tune comb --out sized --spring "$spring" --diameter 1000 --spacing 25 --hole 10 \
  --wall 10 > printed
grep -qx 'Cylinder: 3141.593 mm around and 25025.000 mm long' printed
grep -qx 'Smallest diameter that fits every pin: over 1000 mm' printed
lost=$(grep -c 'too small for its hole$' printed)
test "$(wc -l < sized/pins.csv)" = $((notes - lost + 1))
on_seam=$(awk -F, 'NR > 1 && ($7 < 5 || $7 > 3136.593)' sized/pins.csv | wc -l)
test "$(grep -c '<circle' sized/template.svg)" = $((notes - lost + on_seam))

# The most divisions, with the same sizes. Each pin is on its division, and each note is somewhere.
"$PROGRAM" tune comb --out divided --spring "$spring" --diameter 1000 --spacing 25 --hole 10 \
  --wall 10 --divisions 100000 > printed
grep -q '^Divisions: 100000, and no pin moves more than ' printed
lost=$(grep -c ' on beat ' printed)
on_divisions=$(awk -F, 'NR > 1 && $4 == sprintf("%.4f", $9 * 0.0036)' divided/pins.csv | wc -l)
test "$on_divisions" = $((notes - lost))

# With no tooth for any of them, every note is listed.
echo C0 > comb
"$PROGRAM" tune comb --out unpinned --spring 1 > printed
test "$(grep -c 'no tooth of this pitch$' unpinned/report.txt)" = "$notes"
