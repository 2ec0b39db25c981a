#!/bin/sh
# Runs the built program, $PROGRAM, on real files. It starts in an empty folder.
set -eu

echo 'C5 E5 G5' > tune
echo 'C5 E5' > comb
"$PROGRAM" tune comb --out box > printed
cmp printed box/report.txt
grep -qx 'Pins: 2' printed
grep -qx '2,2,E5,120.0000,2,1' box/pins.csv

# An input isn't overwritten through a link.
mkdir linked
mv tune linked/pins.csv
ln -s linked/pins.csv tune
code=0
"$PROGRAM" tune comb --out linked 2> error || code=$?
test "$code" = 2
grep -q 'would overwrite an input' error
grep -qx 'C5 E5 G5' tune
