# Reviews

## 2027-01-07, at 397de2d
One bug, which is small and which the report doesn't hide.

### Bug: a repeat that's exactly on time across the seam is listed as unplaceable
Run this tune with the comb `C4 recovery=170`, and no options but `--out`:

    tempo 180
    -:1/2 C4:13/4 C4:1/4

**The right answer** is two pins, at 45° and 337.5°. From the second note round to the first is 3/4 of a beat, or exactly 250 ms, and the tooth needs 80 + 170. NOTES.md's rule 3 only lets a note be listed if no tooth could take it.

**The program** exits with 0, and leaves the first note off the cylinder:

    Pins: 1
    Unplaceable: 1
      C4 on beat 1 1/2 (line 2): no tooth of this pitch would recover in time

It gives both pins for the same rhythm begun half a beat earlier, `C4:13/4 C4:3/4`. It also gives both with `--divisions 16`, where "no pin moves more than 0 ms".

The last ticket's closing note knew of this, and left it because the files without `--divisions` weren't to change (rule 14). A fix changes them for such tunes.

### For the owner to decide
These follow the tickets or NOTES.md, but could cost a note or a cylinder.
1. **Holes that pass the wall rule can still run into each other,** since it's measured on the unrolled surface. At Greensleeves' smallest diameter (34 mm, with `--spacing 2 --hole 0.6`), the closest two meet about 3.2 mm down if they're drilled toward the axis. With a wide drill they meet at the top: `C4:1 C4:4` with `--diameter 5 --spacing 4 --hole 3` gets holes 3.142 mm apart, whose mouths each span 3.218 mm of the curve. A 10 mm drill in a 5 mm cylinder is accepted too. Should there be a depth, or a limit on the hole?
2. **Divisions cost notes, and the report blames the tooth.** Greensleeves loses none without them, but 1 on 360 divisions, 4 on 192 and 16 on 60. Each is listed with `no tooth of this pitch would recover in time`. This is NOTES.md's open question. Should the reason name the divisions, as it names a cylinder that's too small?
3. **A run that fails can leave a new table beside an old template.** With a folder in the place of pins.svg, a second tune's run exited with 3, leaving its own pins.csv and the first tune's template.svg. The owner settled this for the four files before there was a template to drill by.
4. **The order of the comb's lines can cost a note.** `C4:1/2 C4:1/2 C4:1/4 C4:11/4` loses its last note on `C4` followed by `C4 recovery=500`, and none with the lines swapped. That's the limit on sharing that the owner has accepted, though the listed reason doesn't hint at it.
5. **A comment after a note and a no-break space is refused.** NOTES.md says that a comment may follow one, but that only works in a title or on a line of its own. Elsewhere the space stays in the word, and the message, `'C4 ' isn't a note`, is hard to act on. Nothing is lost.

### What was tried, and held
- The 24 given cases' exit codes and printed reports.
- 6,000 random small boxes, with and without sizes and divisions, against the rules in exact fractions: each pin's place, room, the listed notes, the table's columns, the farthest move, the longer turn and the smallest diameter. Also the number of circles in both pictures, and the sound's length and peak.
- The tuning of all 120 pitches, measured from sound.wav. The worst is 0.02 cents off.
- Odd values for `--divisions` and `--diameter`, slips in a tune, hostile titles, and files that aren't UTF-8.
- Inputs from pipes, odd folder names, a linked folder, a full standard output and a limit on a file's size.
- Four kinds of signal at five points in a run, a run that was stopped for 75 s while another waited, and 1 to 64 cores. The sound was whole and the same each time, and the hidden files went with the next complete run.
- The limits: a million notes on 1,000 teeth of one pitch, the longest and shortest turns on 100,000 divisions, a minute's lift and an hour's spring. None panicked, and the slowest took 5.3 s.

The pictures were parsed but not looked at, for want of a renderer. Files that the user may not write weren't tried.
