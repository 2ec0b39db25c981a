#!/bin/sh
# Moves the output folder while a long sound is being written to it, and gives its name to another
# run. Each run's files end up together.
set -eu
examples=$(dirname "$0")/../examples
echo 'C5 E5 G5' > scrap.tune
short() { "$PROGRAM" scrap.tune "$examples/parlor.comb" --spring 5 --out "$1" > /dev/null; }
long() { "$PROGRAM" "$examples/greensleeves.tune" "$examples/parlor.comb" --spring 3600 --out "$1"; }

short box
long box > printed &
until ls -A box | grep -q saving || test -s printed; do kill -0 $!; done
mv box kept
short box
wait $!

short scrap
diff -r scrap box
long greensleeves > printed
diff -r greensleeves kept
