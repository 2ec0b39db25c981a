// A comb of 29 teeth. The weighted bass teeth ring longer, recover later and are harder to lift.
E3 F3 G3 A3 B3                 recovery=250 ring=6000 load=12
C4 D4 E4 F4 G4 G#4 A4 B4       recovery=150 ring=4500 load=9
C5 D5 E5 F#5 G5 G#5 A5 A5 B5   recovery=100 ring=3500 load=6
C6 D6 E6 F6 F#6 G6 G6          recovery=80  ring=2500 load=4
