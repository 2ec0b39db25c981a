// Traditional, in 6/8. A beat is an eighth note, and the long notes are played as a tremolo.
title Greensleeves
tempo 168

// The melody. The upbeat is at the end, where it leads into the next turn.
C6:2 D6 E6:3/2 F6:1/2 E6  | D6:2 B5 G5:3/2 A5:1/2 B5
C6:2 A5 A5:3/2 G#5:1/2 A5 | B5:2 G#5 E5:2 A5
C6:2 D6 E6:3/2 F6:1/2 E6  | D6:2 B5 G5:3/2 A5:1/2 B5
C6:3/2 B5:1/2 A5 G#5:3/2 F#5:1/2 G#5
A5:1/3 A5:1/3 A5:1/3 A5:1/3 A5:1/3 A5:1/3 A5 A5:3

G6:1/3 G6:1/3 G6:1/3 G6:1/3 G6:1/3 G6:1/3 G6 G6:3/2 F#6:1/2 E6 | D6:2 B5 G5:3/2 A5:1/2 B5
C6:2 A5 A5:3/2 G#5:1/2 A5 | B5:2 G#5 E5:3
G6:1/3 G6:1/3 G6:1/3 G6:1/3 G6:1/3 G6:1/3 G6 G6:3/2 F#6:1/2 E6 | D6:2 B5 G5:3/2 A5:1/2 B5
C6:3/2 B5:1/2 A5 G#5:3/2 F#5:1/2 G#5
A5:1/3 A5:1/3 A5:1/3 A5:1/3 A5:1/3 A5:1/3 A5 A5:2 A5

// Broken chords under the verse, and full ones, which drag the tempo, under the refrain.
voice
A3 E4 A4 C5 A4 E4 | G3 D4 G4 B4 G4 D4 | F3 C4 F4 A4 F4 C4 | E3 B3 E4 G#4 E4 B3
A3 E4 A4 C5 A4 E4 | G3 D4 G4 B4 G4 D4 | F3 C4 A4 E3 B3 G#4 | A3 E4 A4 A3+E4+A4+C5:3

C4+E4+G4+C5+E5 G4 C5 C4+G4+E5 C5 G4 | G3+D4+G4+B4+D5 D4 G4 B4 G4 D4
F3+C4+F4+A4+C5 C4 F4 A4 F4 C4       | E3+B3+E4+G#4+B4 B3 E4 G#4 E4 B3
C4+E4+G4+C5+E5 G4 C5 C4+G4+E5 C5 G4 | G3+D4+G4+B4+D5 D4 G4 B4 G4 D4
F3+C4+A4 C4 F4 E3+B3+G#4 B3 E4      | A3 E4 A4 A3+E4+A4+C5+E5:3
