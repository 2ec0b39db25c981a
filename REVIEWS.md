# Reviews
Each review is as it was written. Both bugs below have since been fixed, and the owner has settled all of the questions. README.md and NOTES.md say what holds today.

## 2027-01-07, a second look, at db5443a
One new bug, which needs the output folder to be moved during a run. The first review's bug, below, is still there.

### Bug: moving the output folder during a run pairs each table with another tune's sound
With `C5 E5 G5` in scrap.tune, and the two files from examples/:

    musicbox scrap.tune parlor.comb --out box
    musicbox greensleeves.tune parlor.comb --out box --spring 3600 &
    until ls -A box | grep -q saving; do :; done   # it has begun its sound
    mv box kept
    musicbox scrap.tune parlor.comb --out box --spring 5
    wait

**The right answer** is that each folder has one run's files, or that the run which was disturbed fails. NOTES.md says that runs into one folder take turns, and that the exit code says so when a chart is left beside another run's sound.

**The program** exited with 0 every time, in three tries out of three. box has Greensleeves' table and report beside the scrap's sound. kept has the scrap's table and report, but Greensleeves' sound has replaced its own.

If nothing makes a new box, the run exits with 3, though it still replaces the sound in kept. The move has to come while the sound is written, which here takes under a quarter of a second, so it's only likely with a large box or a slow disk.

### For the owner to decide
These follow the tickets or NOTES.md, but could mislead a maker.
1. **A repeat on a duplicate tooth can cancel the note that's ringing.** With `-:2 F4:1/4 F4:7/4` on `F4 F4` and `--spring 3`, the sound falls by 6 dB at the second pluck, and that note is 11 dB quieter than the first. On one tooth, `F4 recovery=40`, the two are equally loud. From C4 to B6, the second note ranges from 11 dB quieter to 5 dB louder. Duplicates are in perfect tune, which real teeth won't be. Should they differ a little?
2. **One more tooth can cost a note.** Nine of `C4:1/6` all get pins on three C4 teeth, but on four the last is listed, with `no tooth of this pitch would recover in time`. That's within the accepted limit on sharing, since there's no silence. But README.md's advice for a fast repeat is to add a tooth.
3. **A chord on the first beat can stop a box that could play the tune,** since the box always starts from rest at 0°. On `C4 E4 G4 load=43`, `C4+E4+G4:4 -:1` gets 0 plays, and the same cylinder begun a beat earlier, `-:1 C4+E4+G4:4`, gets 20. The report only says `It stops after 0.2 s`. Should it say when a chord has stopped the box?
4. **Once it's cut out, the template doesn't show which way up it goes.** Every label is outside the outline, as the ticket asked, and nothing marks 0° or the direction of turning. Wrapped upside down, it gives the tune backward and on the wrong teeth. Should there be a mark inside?

### What was tried, and held
- 6,000 random boxes, half of them with extreme tempos, lifts, rings and loads, played again from pins.csv by a separate model with the same laws and a floating-point tone. The plays and times in each report agreed. Every sample was within 12 steps of 16 bits, or within 70 dB of a pluck in a very faint sound.
- README.md's promise that equal duplicates take as many notes as any choice could, against a full search of 1,117 tunes, with and without sizes and divisions. The one miss was the first review's bug.
- Both pictures, drawn by a rough renderer with DejaVu's letters, for two boxes. They read well, though pins.svg cuts off a title of more than about 75 letters on a short tune.
- About 1,500 runs in which system calls failed with a disk error, a full disk or access denied, or no thread could start. No output was cut short, and no run succeeded with a wrong file. That stood in for files that the user may not write, which weren't tried for real.
- Outputs that are hard links, pipes, dangling links or loops, or have private modes. Also an output as standard input or output, and a folder that's deleted during a run.
- Up to 256 cores, few open files, a title with every Unicode character, more slips in a tune, and boxes that crawl for over an hour.

## 2027-01-07, at 397de2d
One bug, which is small and which the report doesn't hide.

### Bug: a repeat that's exactly on time across the seam is listed as unplaceable
Run this tune with the comb `C4 recovery=170`, and no options but `--out`:

    tempo 180
    -:1/2 C4:13/4 C4:1/4

**The right answer** is two pins, at 45° and 337.5°. From the second note round to the first is 3/4 of a beat, or exactly 250 ms, and the tooth needs 80 + 170. NOTES.md's rule 3 only lets a note be listed if no tooth could take it.

**The program** exits with 0, and leaves the first note off the cylinder:

    Pins: 1
    Unplaceable: 1
      C4 on beat 1 1/2 (line 2): no tooth of this pitch would recover in time

It gives both pins for the same rhythm begun half a beat earlier, `C4:13/4 C4:3/4`. It also gives both with `--divisions 16`, where "no pin moves more than 0 ms".

The last ticket's closing note knew of this, and left it because the files without `--divisions` weren't to change (rule 14). A fix changes them for such tunes.

### For the owner to decide
These follow the tickets or NOTES.md, but could cost a note or a cylinder.
1. **Holes that pass the wall rule can still run into each other,** since it's measured on the unrolled surface. At Greensleeves' smallest diameter (34 mm, with `--spacing 2 --hole 0.6`), the closest two meet about 3.2 mm down if they're drilled toward the axis. With a wide drill they meet at the top: `C4:1 C4:4` with `--diameter 5 --spacing 4 --hole 3` gets holes 3.142 mm apart, whose mouths each span 3.218 mm of the curve. A 10 mm drill in a 5 mm cylinder is accepted too. Should there be a depth, or a limit on the hole?
2. **Divisions cost notes, and the report blames the tooth.** Greensleeves loses none without them, but 1 on 360 divisions, 4 on 192 and 16 on 60. Each is listed with `no tooth of this pitch would recover in time`. This is NOTES.md's open question. Should the reason name the divisions, as it names a cylinder that's too small?
3. **A run that fails can leave a new table beside an old template.** With a folder in the place of pins.svg, a second tune's run exited with 3, leaving its own pins.csv and the first tune's template.svg. The owner settled this for the four files before there was a template to drill by.
4. **The order of the comb's lines can cost a note.** `C4:1/2 C4:1/2 C4:1/4 C4:11/4` loses its last note on `C4` followed by `C4 recovery=500`, and none with the lines swapped. That's the limit on sharing that the owner has accepted, though the listed reason doesn't hint at it.
5. **A comment after a note and a no-break space is refused.** NOTES.md says that a comment may follow one, but that only works in a title or on a line of its own. Elsewhere the space stays in the word, and the message, `'C4 ' isn't a note`, is hard to act on. Nothing is lost.

### What was tried, and held
- The 24 given cases' exit codes and printed reports.
- 6,000 random small boxes, with and without sizes and divisions, against the rules in exact fractions: each pin's place, room, the listed notes, the table's columns, the farthest move, the longer turn and the smallest diameter. Also the number of circles in both pictures, and the sound's length and peak.
- The tuning of all 120 pitches, measured from sound.wav. The worst is 0.02 cents off.
- Odd values for `--divisions` and `--diameter`, slips in a tune, hostile titles, and files that aren't UTF-8.
- Inputs from pipes, odd folder names, a linked folder, a full standard output and a limit on a file's size.
- Four kinds of signal at five points in a run, a run that was stopped for 75 s while another waited, and 1 to 64 cores. The sound was whole and the same each time, and the hidden files went with the next complete run.
- The limits: a million notes on 1,000 teeth of one pitch, the longest and shortest turns on 100,000 divisions, a minute's lift and an hour's spring. None panicked, and the slowest took 5.3 s.

The pictures were parsed but not looked at, for want of a renderer. Files that the user may not write weren't tried.
