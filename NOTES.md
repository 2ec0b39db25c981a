# Notes

## Open questions about the spec
- **Where does a recovery time start and end?** It's taken to run from the pluck until the next pin first touches the tooth. So two notes on one tooth have to be the recovery time *plus the lift* apart, which is the safer reading.
- **At what speed is it measured, when the speed varies?** At the fastest that the box can go, so that it holds at every speed. The tune's written tempo is taken to be that speed.
- **Does a turn that the spring can't finish count as a play?** No. It's heard, and the report says how far it got.

## Rules that must always hold
1. No tooth is touched again before its recovery time has passed, even where the tune's end meets its start.
2. Every note becomes exactly one pin, on a tooth of its pitch, or is listed as unplaceable.
3. A note is only called unplaceable if no tooth could take it beside the pins on the chart.
4. Each pin sounds exactly once in each complete turn, however the speed varies.
5. The box never runs faster than the written tempo. Heavy chords slow it, and it winds down and stops.
6. The sound is in tune and never clips, and leaving out the teeth that have died away can't be heard.
7. My tune and comb files are never overwritten.
