// The pin chart, which tells the maker where to drill.

import ./angles { Precision }
import ./cylinder { Cylinder }
import ./pitch
import ./tune { Tune }

// Writes a table with a row for each pin. Pins and teeth are numbered from 1.
pub fn write_csv<E>(song: Tune, pinned: Cylinder, write: fn(Str) fails E) {
  precision = Precision.for_pins(pinned)
  write("pin,tooth,pitch,degrees,beat,line\n")
  for index, pin in pinned.pins {
    note = song.notes[pin.note]
    degrees = degrees_text(
      angles.angle_of(pin.at, pinned.circumference, 360 * precision.per_degree),
      precision,
    )
    write("{index + 1},{pin.tooth + 1},{pitch.name(note.pitch)},{degrees},")
    write("{tune.beat_name(note.start)},{note.line}\n")
  }
}

fn degrees_text(angle: Int, precision: Precision) -> Text {
  fraction = angle % precision.per_degree
  "{angle / precision.per_degree}.{fraction.zero_pad(precision.places)}"
}
