# Clockwork cylinder music box

Hear a music box's cylinder before you drill it. `musicbox` takes a tune and a comb of tuned teeth, and places the pins, sharing fast repeats among duplicate teeth. Then it winds the spring and lets the box play until it stops. Heavy chords drag the tempo, and the tune winds down.

To build it and play the example, run these from the project's top folder:

    stet build -o tmp/musicbox
    tmp/musicbox examples/greensleeves.tune examples/parlor.comb --out tmp/box

The second command takes about 20 ms, and prints:

    Greensleeves
    Notes: 227
    Pins: 227
    Unplaceable: 0
    Plays per winding: 4
      The first takes 35.3 s, at 97% of the written tempo.
      The last takes 40.0 s, at 86% of the written tempo.
      It stops after 182.2 s, 68% of the way through turn 5.

Play tmp/box/sound.wav to hear the box, and drill by tmp/box/pins.csv.

| It writes | Which is |
|-|-|
| pins.csv | The drilling table: each pin's tooth and angle, and its note's beat and line |
| pins.svg | The cylinder unrolled, with a cross for each unplaceable note |
| sound.wav | One whole winding, in 16 bits at 48 kHz |
| report.txt | What it printed, which lists each unplaceable note and the reason |
| template.svg | A template to drill by, if you give the cylinder's sizes. A run without them removes it |

## A tune

    title Scrap
    tempo 90                        // beats a minute, or 120 if it's left out
    C5 E5:1/2 -:1/2 | C5+E5+G5:2    // a note, a half-beat note, a rest and a chord
    voice                           // back to the start, for a part that plays along
    C3:2 | G3:2

Pitches run from C0 to B9, as in `F#4` or `Bb3`, and C4 is middle C. A length is in beats, and is 1 if it's left out. It only says when the next note comes, since a tooth rings as long as it likes. A `|` is ignored. One turn of the cylinder plays the whole tune, which may have up to a million beats, at a tempo of up to 10,000.

In tunes and combs alike, `//` begins a comment only at the start of a word: first on its line, or after white space. The comment runs to the end of the line. Anywhere else the slashes are part of their word, so `C4:1//2` and `C4// note` are mistakes, and `title Air//Reprise // draft` is `Air//Reprise`. White space of any kind, such as a no-break space, is ignored before a comment or at the end of a line, though only ASCII's spaces separate words.

A pin lifts its tooth before it lets go, which takes 80 ms unless you set `--lift`. If the last note starts less than a lift before the tune ends, the turn is lengthened to fit that lift, even if the note is unplaceable. The holes move, and the box hesitates at each repeat. The report then gives the difference at the written tempo, rounded up to a whole millisecond, just before the plays per winding:

    The turn is 43 ms longer than the tune, to leave room for the last lift.

## A comb

    C3 G3 recovery=250 ring=6000 load=12
    C5 C5 E5 G5

Teeth are numbered from 1 in the order that they're listed, and there may be up to 1,000. Settings apply to the teeth on their line.

| Setting | Means | Default | Up to |
|-|-|-|-|
| `recovery` | Milliseconds from a pluck until a pin may touch the tooth again | 100 | 60,000 |
| `ring` | Milliseconds that it takes to fade by 60 dB | 3,000 | 60,000 |
| `load` | The percentage of a full spring's pull that it takes when it's fully lifted | 10 | 100 |

Two notes on one tooth have to be its recovery plus the lift apart, which is 180 ms by default. Exactly that is enough, even from one turn to the next. For a faster repeat, list the pitch more than once.

Duplicate teeth have two drawbacks. They're in perfect tune here, so a repeat on one can partly cancel the sound of the other, and come out quieter. And adding one can cost a note, since the sharing doesn't search for the best choice: nine of `C4:1/6` all get pins on three C4 teeth, but on four the last is listed. So listen, and read the report again, after you change the comb.

## Options

| Option | Means | Default | Up to |
|-|-|-|-|
| `--spring SECONDS` | How long a winding would last at the written tempo | 180 | 3,600 |
| `--lift MS` | How long a pin lifts its tooth before it lets go, at the written tempo | 80 | 60,000 |
| `--divisions N` | How many stops your dividing head has, to put every pin on one | | 100,000 |

The sizes have their own options, in the next section.

The command exits with 0 even if some notes are unplaceable, with 1 for a mistake in the tune or the comb, with 2 for a wrong option or an unreadable file, and with 3 if it can't write.

## A real cylinder
Give the sizes, in millimeters with up to three decimals, and the pins are fitted to them:

    tmp/musicbox examples/greensleeves.tune examples/parlor.comb --out tmp/box --diameter 25 --spacing 2 --hole 0.6

| Option | Means | Range | Default |
|-|-|-|-|
| `--diameter` | The cylinder's diameter | 5 to 1000 | |
| `--spacing` | Between neighboring teeth's centers | 0.1 to 50 | |
| `--hole` | The drill's diameter | 0.05 to 10 | |
| `--wall` | The least metal between holes | 0.001 to 10 | 0.1 |
| `--error` | How far a hole may land from its exact place, including the table's rounding | 0.001 to 1 | 0.02 |

Giving any of them requires the first three, the hole may be at most a fifth of the diameter, and the spacing must be at least hole + wall + twice the error. The circumference is π times the diameter, to the nearest 0.001 mm. The length is the spacing times one more than the number of teeth.

Take the distance around the surface between two pins of one tooth, either way, or from a lone pin round to itself. Less twice the error, it must be at least hole + wall, and at least the surface that passes in that tooth's lift and recovery. Exactly enough is enough. The turn takes the same time, and the picture, sound and plays follow the pins that were placed. A note that would have had a pin without sizes is listed with `the cylinder is too small for its hole`, as eight are here. After them, the report says:

    Cylinder: 78.540 mm around and 60.000 mm long
    Smallest diameter that fits every pin: 34.0 mm

That's the least diameter, in steps of 0.1, that allows the hole and gives exactly the pins that a run without sizes gives. If there's none, the line ends `over 1000 mm`.

The wall is measured on the unrolled surface, so the real one is thinner. On the curve, a hole's mouth is up to 0.7% wider than its drill, which is 0.068 mm for a 10 mm drill in a 50 mm cylinder. Holes that are drilled toward the axis also come closer as they go deeper, and can meet. Allow for both in `--wall`.

pins.csv gains two last columns, in millimeters with halves rounded up. `around` is measured from 0°, and `along` is the tooth's number times the spacing.

## The template
Print template.svg at 100%, check its 50 mm bar, and cut along the outline. `around` runs right and `along` runs up. Each pin is a circle as wide as its hole, with a cross on its center, and one that crosses the seam shows at both ends. Each tooth's number and pitch are level with its row, and take turns in several columns if the teeth are under 2.5 mm apart.

A solid arrow lies between the bottom edge and tooth 1's holes. It starts near 0°, and points the way that `around` grows. Wrap the template printed side out, with the arrow's edge at tooth 1's end of the cylinder, so that its two ends meet at 0°. As the cylinder turns, the arrow's tail has to pass the comb before its head. If your box turns the other way, list the comb's teeth from the other end, and run it again. A very fine spacing makes the arrow tiny, so find it before you cut, and mark that corner if you need to.

## A dividing head
Give `--divisions`, from 2 to 100,000, with or without sizes:

    tmp/musicbox examples/greensleeves.tune examples/parlor.comb --out tmp/box --divisions 360

Division 0 is at 0°. Each pin goes on the division that's nearest its note's exact place, among those that leave room for its lift before the turn ends, and a tie goes to the later one. The turn takes the same time. The table's `degrees` and `around`, the picture's dots, the template, the sound and the plays follow the pins as moved, while `beat` and `line` give the note as it was written. pins.csv gains a last column, `division`.

The teeth are shared out after the notes have moved. So a repeat that moves too close for its tooth goes to a duplicate, or is listed, as one is here. After the unplaceable notes and any lines on size, the report says how far the farthest pin is from its note, early or late, at the written tempo and rounded up:

      B3 on beat 68 (line 24): no tooth of this pitch would recover in time
    Divisions: 360, and no pin moves more than 48 ms

With sizes, the holes need their room on the divisions, and the smallest diameter is the one for these divisions.

## Moving the output folder
If you move or rename the output folder during a run, the run's files all go with it, and a new folder of the old name is left alone. It exits with 3 instead if the move comes just as it opens the folder or while it waits for another run there, and may do so if an output is a link. Links are followed by the folder's old name, which is checked each time, so a hidden file can show in the new folder for an instant, and moving the folder away and straight back can fool the check. A run that's still reading its tune and comb hasn't chosen its folder yet, and takes whichever has the name by then.

## Speed
The sound is mixed on every core, and `STET_CORES` sets how many. The files are the same on any number. On four cores with AVX-512, including the syncs:

| Box | Time | Memory |
|-|-|-|
| Greensleeves, as above | 0.02 s | 5 MB |
| 144 teeth and 3,600 notes with a half-hour spring, which writes 193 MB (test/load.sh) | 0.18 s | 8 MB |
| 1,000 teeth all ringing and a million notes with a one-hour spring (slow/largest.sh) | 15 s | 140 MB |

Giving sizes or divisions makes little difference to these. The second takes 0.36 s with only AVX2, and 0.67 s on one core. Memory grows with the ring times of the teeth that differ, to about 50 MB for 1,000 different teeth that each ring for a minute. If sound.wav is a link, it's written by one core.

## What's proved, and what's only tested
What's called proved holds for every tune and comb, once they've been read, in any run that doesn't panic. It holds with divisions too, for the pins as moved. The proofs are about what the program works out. It's only tested that the command reads your options, writes every file from those same pins, and prints the report. `stet prove --thorough` checks the proofs, and `stet test --thorough --scripts` runs the tests.

### No note is lost
It's proved that every note becomes exactly one pin, at its time and on a tooth of its pitch, or is listed once as unplaceable. A note is only listed if no tooth of its pitch has room for it beside the pins that were placed, judged in exact fractions. Its reason says truly whether the comb has that pitch, and the cylinder's size is blamed for just the notes that have a pin without sizes.

It's only tested that every note or tooth before a comment is read or the file is refused, and that the choice among duplicate teeth agrees with a plain version. The tests also find that duplicates with the same recovery take as many notes as any choice could, if their pitch has one silence as long as the recovery plus the lift, or with sizes as long as a hole's room. Otherwise, or if their recoveries differ, another choice might place more. That the notes are in order is checked on every run.

### The holes are safe to drill
These are proved:
- Every tooth has its lift and recovery between its pins at the written tempo, exactly, even from one turn to the next.
- pins.csv has one row for each pin, in order, with its number, its tooth and its angle to the nearest last digit. Holes that are drilled exactly at those angles leave every tooth its time, to the nanosecond.
- With sizes, and for the circumference that's reported, every tooth has its time and any two holes have the wall between them, wherever each lands within the error. That's on the unrolled surface, and nothing is proved about the wall on the curve or below it. `around` is worked out to the nearest 0.001 mm, and `along` exactly.
- The smallest diameter, or any larger, allows the hole and gives exactly the pins of a run without sizes, on the same divisions. At every smaller step of 0.1, the hole is too wide or the pins differ.
- With divisions, every pin is exactly on the one that "A dividing head" describes, and its row has that division's angle and number. The farthest move is worked out correctly.

Writing out pins.svg, the template and the table's other columns is only tested. The tests read the template back, and find exactly the table's holes, an arrow that points the right way and is clear of them, and labels that fit in a monospace font no larger than DejaVu Sans Mono. It's also only tested that the circumference is the nearest 0.001 mm, that a hole which is too wide is refused, and that the smallest diameter is accepted as it's printed.

### The box plays as it's reported to
These are proved:
- A turn is as long as the tune, or just long enough to lift its last note. The line about a longer turn is made exactly when it's longer, and gives the difference, rounded up.
- Each pin is played from its place, to the nanosecond, and plucks exactly once in each complete turn, however the speed varies. The plays that are counted are the turns that the box completes.
- The box never runs faster than the written tempo, and no pin touches a tooth before it has recovered.
- At any moment, a heavier load or a weaker spring never makes the box faster. It always stops, within 50 times `--spring` and 21 s more.

It's only tested that the spring, the air brake and the drag of chords agree with a floating-point model, and that the first and last play are timed correctly. The spring's curve, the friction and the tone are plausible, but weren't measured from a real box.

### The sound is that of the cylinder
The sound is mixed in short passages, and these are proved of them:
- They follow on from each other, and have every pluck of the winding once, on its tooth and in its millisecond, and no other.
- A plucked tooth rings freely until a pin reaches it, is damped from then, and in the end dies away.
- Each sample is the exact sum of all that's still audible, with no overflow. Scaling a passage by its loudest sample, or a louder one, keeps it at least 1 dB under clipping.

Those rely on each tooth's tone fading and not being too loud, which is checked on every run, since it's worked out in floating point.

It's only tested that each tooth sounds at its own pitch for its own ring time, and that leaving out the teeth that have died away changes the sound by no more than 70 dB below a pluck. Sharing the passages among the cores, scaling them and joining them in sound.wav are only tested too, against a plain version. So it isn't proved that the whole file never clips, though each sample is checked to fit in 16 bits as it's written.

### Your files are safe
Every run checks that it won't overwrite the tune or the comb. It's proved that this check comes before any file is written or removed, but only tested that it knows every output's name.

The rest is only tested. sound.wav is replaced whole or not at all if the disk fails or the power is cut, and a stale template is removed. Two runs into one folder take turns, a run keeps to one folder if that's moved, and it doesn't succeed if links have made one output replace another.
