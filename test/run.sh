#!/bin/sh
# Runs the built program, $PROGRAM, on real files. It starts in an empty folder.
set -eu
examples=$(dirname "$0")/../examples

# The example in README.md.
"$PROGRAM" "$examples/greensleeves.tune" "$examples/parlor.comb" --out box > printed
diff - printed <<END
Greensleeves
Notes: 227
Pins: 227
Unplaceable: 0
Plays per winding: 4
  The first takes 35.3 s, at 97% of the written tempo.
  The last takes 40.0 s, at 86% of the written tempo.
  It stops after 182.2 s, 68% of the way through turn 5.
END
cmp printed box/report.txt
test "$(wc -l < box/pins.csv)" = 228
test "$(grep -c '<circle' box/pins.svg)" = 227
test "$(wc -c < box/sound.wav)" -gt $((182 * 96000))

# These are the bytes that the program wrote before it was tuned.
test "$(cat box/* | cksum)" = '1943238689 18098238'

# On a small cylinder it loses notes, and at the smallest diameter that's reported it doesn't.
drill() {
  "$PROGRAM" "$examples/greensleeves.tune" "$examples/parlor.comb" --out sized \
    --diameter "$1" --spacing 2 --hole 0.6 > printed
}
drill 25
grep -qx 'Cylinder: 78.540 mm around and 60.000 mm long' printed
grep -qx 'Smallest diameter that fits every pin: 34.0 mm' printed
drill 33.9
grep -q 'too small for its hole' printed
drill 34
cut -d, -f1-6 sized/pins.csv | cmp - box/pins.csv
cmp sized/pins.svg box/pins.svg
cmp sized/sound.wav box/sound.wav
test "$(grep -c '<circle' sized/template.svg)" = 229  # The two pins at 0° show at both ends.

# A run without sizes leaves just what it would in an empty folder.
"$PROGRAM" "$examples/greensleeves.tune" "$examples/parlor.comb" --out sized > printed
diff -r box sized

# On 360 divisions every angle is a whole degree, and two B3s are 286 ms apart where they need 330.
divide() {
  "$PROGRAM" "$examples/greensleeves.tune" "$examples/parlor.comb" --out divided \
    --divisions "$1" > printed
}
divide 360
grep -qx 'Divisions: 360, and no pin moves more than 48 ms' printed
test "$(awk -F, '$4 == $7 ".0000"' divided/pins.csv | wc -l)" = 226
grep -qx '  B3 on beat 68 (line 24): no tooth of this pitch would recover in time' printed

# On 576 no pin moves, so it sounds as it did.
divide 576
grep -qx 'Divisions: 576, and no pin moves more than 0 ms' printed
cut -d, -f1-6 divided/pins.csv | cmp - box/pins.csv
cmp divided/pins.svg box/pins.svg
cmp divided/sound.wav box/sound.wav

# A link in the place of sound.wav is followed, and gets the same sound.
mkdir linked
ln -s real.wav linked/sound.wav
for folder in linked short; do
  "$PROGRAM" "$examples/greensleeves.tune" "$examples/parlor.comb" --out $folder --spring 9 > printed
done
test -L linked/sound.wav
cmp linked/real.wav short/sound.wav

# An input isn't overwritten through a link, or through a folder that doesn't exist yet.
echo 'C5 E5 G5' > pins.csv
ln -s pins.csv tune
for folder in . new/..; do
  if "$PROGRAM" tune "$examples/parlor.comb" --out "$folder" 2> error; then exit 1; fi
  grep -qx 'C5 E5 G5' pins.csv
  if [ "$folder" = . ]; then grep -q 'would overwrite an input' error; fi
done

# It doesn't report success when one output has replaced another through a link.
mkdir crossed
ln -s report.txt crossed/pins.csv
status=0
"$PROGRAM" tune "$examples/parlor.comb" --out crossed --spring 1 > printed 2> error || status=$?
test $status = 3
test ! -s printed
grep -qx 'musicbox: pins.csv and report.txt lead to the same file' error
