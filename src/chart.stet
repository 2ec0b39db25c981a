// The pin chart, which tells the maker where to drill.

import ./cylinder { Cylinder }
import ./pitch
import ./tune { Tune }

type Degrees = Decimal(4)

// Writes a table with a row for each pin. Pins and teeth are numbered from 1.
pub fn write_csv<E>(song: Tune, pinned: Cylinder, write: fn(Str) fails E) {
  write("pin,tooth,pitch,degrees,beat,line\n")
  for index, pin in pinned.pins {
    note = song.notes[pin.note]
    degrees = Degrees(360).mul_div(pin.at, pinned.circumference, :half_up)
      else panic("a pin is within the turn")
    write("{index + 1},{pin.tooth + 1},{pitch.name(note.pitch)},{degrees},")
    write("{tune.beat_name(note.start)},{note.line}\n")
  }
}
