// The pin chart, which tells the maker where to drill.

import ./cylinder { Cylinder }
import ./pitch
import ./tune { Tune }

type Degrees = Decimal(4)

// Returns a table with a row for each pin. Pins and teeth are numbered from 1.
pub fn csv(song: Tune, pinned: Cylinder) -> Text {
  var rows = "pin,tooth,pitch,degrees,beat,line\n"
  for index, pin in pinned.pins {
    note = song.notes[pin.note]
    degrees = Degrees(360).mul_div(pin.at, pinned.circumference, :half_up)
      else panic("a pin is within the turn")
    rows.add("{index + 1},{pin.tooth + 1},{pitch.name(note.pitch)},{degrees},")
    rows.add("{tune.beat_name(note.start)},{note.line}\n")
  }

  rows
}
