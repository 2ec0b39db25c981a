# Notes

## Open questions about the spec
None.

## Rules that must always hold
1. No tooth is touched again before its recovery time has passed, even where the tune's end meets its start.
2. Every note becomes exactly one pin, on a tooth of its pitch, or is listed as unplaceable.
3. A note is only called unplaceable if no tooth could take it beside the pins on the chart, judged in exact time.
4. Each pin sounds exactly once in each complete turn, however the speed varies.
5. The box never runs faster than the written tempo. Heavy chords slow it, and it winds down and stops.
6. The sound is in tune and never clips, and leaving out the teeth that have died away can't be heard.
7. My tune and comb files are never overwritten.
8. Every note or tooth that I write before a comment is read, or the file is refused.
9. The report says that the turn is longer than the tune exactly when it is, and by how much.
10. Wherever each hole lands within the error, any two have the wall between them on the unrolled surface, and every tooth has its lift and recovery.
11. The template shows exactly the table's holes, and which way up it goes even once it's cut out.
12. The reported smallest diameter is accepted with my other sizes. At that or any larger, size costs me no note.
13. With divisions, every pin is exactly on one, and what I hear is the cylinder that the table tells me to drill.
14. A run that exits with 0 has put all its files in one folder, even if that's moved while it runs.

## Other rules
Reading:
- A line of a tune or a comb ends with LF, CR LF, CR or one of Unicode's line breaks (U+0085, U+2028 and U+2029). Zero-width characters aren't white space, but a comment at the start of a line may follow them.
- A tune has one tempo, wherever its line is. A length's divisor, in lowest terms, has to go into 20,160, as 1 to 10, 12, 16, 32 and 64 do.
- A tune with no notes, or a comb with no teeth, is a mistake. A cylinder with no pins isn't, and is silent.
- If the hole is too wide for the diameter and for the spacing, one message names both options.

Pinning:
- The same pitch twice at once, in a chord or in two voices, is two notes, and needs two teeth.
- Of the duplicate teeth that have room, a note gets the one that has rested longest. Each pitch's notes are placed in order from the end of its longest silence, or of the one that ends earliest in the turn if several are exactly equal. Of two notes that clash, the later in that order is listed.
- A note that's unplaceable without sizes or divisions can get a pin with them, in the room that a lost or moved note leaves.
- A late note never goes round to division 0, and a crowded one never tries a farther division. The report doesn't say when the divisions are what cost a note.

The charts and the report:
- A pin's angle is where it first touches its tooth, to the nearest 0.0001° with halves rounded up, and the tune's first beat is at 0°. It's worked out from whole nanoseconds, unless there are divisions or those would leave a tooth short across the seam. If rounding would cut into a tooth's recovery, the whole table has as many more decimals as it takes. Only a run with sizes allows for the drill's own error.
- Distances on the surface are exact fractions of the rounded circumference. `around` is rounded from the pin's exact place, and not from its printed angle, so a pin at the very end of the turn can have the whole circumference.
- An unplaceable note's cross is where the note was written, even with divisions.
- The template's page is as large as its outline and labels need, and isn't split into sheets. A hole that crosses the seam is drawn whole at both ends, and one that only touches it is drawn once.
- Reports spell black keys with a sharp, however the tune spelled them.

Playing:
- Each play is one turn, and the gearing is whatever makes a turn take its time at the written tempo. A turn that the spring can't finish isn't a play, though it's heard, and the report says how far it got.
- The box starts from rest at 0°, and stops for good once it's under 2% of the written tempo and not gaining. A chord that's heavy enough can stop it on a full spring. One on the first beat can stop a box that would play it later, and the report doesn't name the chord.
- The load is worked out once a millisecond, so a chord's drag is only rough with a lift of a few milliseconds.
- A pin damps its tooth as it touches it, so that it fades by 60 dB within the lift. Teeth ring on after the box has stopped.
- Every sound is scaled to the same peak, so two files' loudness can't be compared. One that's too long for a WAV file, at about 12 hours, is refused with exit code 3.

The output folder:
- Each file replaces any old one whole, but they aren't replaced together, and a stale template is removed last. So a run that fails or is killed can leave a new chart beside an old sound or template, and only its exit code says so. It can also leave a hidden file as large as the sound or the template, which the next run in that folder removes.
- On a disk that has no locks, or in a folder that can't be read, runs don't take turns, and may mix their files.
- An output may be a link, but one that leads out of the output folder is refused with exit code 3. Two outputs that lead to the same file also give 3, but only once one has replaced the other.
- If a stale template is a link, only the link goes, and a folder of that name is left. If another output was a link to it, that output is lost, and the run exits with 3.
