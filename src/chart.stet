// The pin chart, which tells the maker where to drill.

import ./angles { Precision }
import ./cylinder { Cylinder }
import ./pitch
import ./surface { Surface }
import ./tune { Tune }

// Writes a table with a row for each pin. Pins and teeth are numbered from 1. A cylinder of a real
// size also gets each hole's place on its surface, and one with divisions gets each pin's.
pub fn write_csv<E>(song: Tune, pinned: Cylinder, face: Surface?, write: fn(Str) fails E) {
  // The rows are those of the pins, once each and in order.
  claim before write_row(_, _, index, _, _, _) { index == write_row.calls.size }
  claim if succeeds { write_row.calls.size == pinned.pins.size }

  // They all have the same precision, at which each tooth keeps its recovery time.
  claim before write_row(_, barrel, _, precision, _, _) {
    barrel == pinned
      and precision == Precision.for_pins(pinned)
      and angles.leaves_time(pinned, precision)
  }

  precision = Precision.for_pins(pinned)
  lengths = if face is none { "" } else { ",around,along" }
  division = if pinned.turn.divisions is none { "" } else { ",division" }
  write("pin,tooth,pitch,degrees,beat,line{lengths}{division}\n")
  for index in 0..pinned.pins.size { write_row(song, pinned, index, precision, face, write) }
}

fn write_row<E>(
  song: Tune,
  pinned: Cylinder,
  index: Size,
  precision: Precision,
  face: Surface?,
  write: fn(Str) fails E,
) {
  write(row(song, pinned, index, precision, face))
}

fn row(song: Tune, pinned: Cylinder, index: Size, precision: Precision, face: Surface?) -> Text {
  require index < pinned.pins.size

  // Split at its commas and read back, it gives the pin's number, its tooth's and its angle.
  spec fields = result.parts(',')
  claim fields.size > 3
    and fields[0].parse_digits(10) == index + 1
    and fields[1].parse_digits(10) == pinned.pins[index].tooth + 1
    and steps_in(fields[3], precision) == angles.step_of(pinned, pinned.pins[index], precision)

  // With divisions, it ends with the number of the one that the pin is on.
  claim if pinned.turn.divisions is not none {
    result.ends_with(",{pinned.pins[index].place / pinned.turn.per_division}\n")
  }

  pin = pinned.pins[index]
  note = song.notes[pin.note]
  angle = angles.angle_of(pinned, pin, precision)
  (name, degrees) = (pitch.name(note.pitch), degrees_text(angle, precision))
  beat = tune.beat_name(note.start)
  spot = face.map(real => real.spot(pin.place, pin.tooth))
  lengths = if spot is some(at) { ",{at.around},{at.along}" } else { "" }
  division = if pinned.turn.division_at(pin.place) is some(number) { ",{number}" } else { "" }
  proof number_reads_back(index + 1, 0)
  proof number_reads_back(pin.tooth + 1, 0)
  proof splits_back(
    decimal(index + 1),
    decimal(pin.tooth + 1),
    name,
    degrees,
    "{beat},{note.line}{lengths}{division}\n",
  )
  "{index + 1},{pin.tooth + 1},{name},{degrees},{beat},{note.line}{lengths}{division}\n"
}

proof fn splits_back(a: [u8], b: [u8], c: [u8], d: [u8], rest: [u8]) {
  require not a.has(','), not b.has(','), not c.has(','), not d.has(',')
  claim (a + [','] + b + [','] + c + [','] + d + [','] + rest).parts(',')
    == [a, b, c, d] + rest.parts(',')
}

// Reads an angle that has exactly the precision's decimals, as a number of its steps.
spec fn steps_in(degrees: [u8], precision: Precision) -> Int? {
  halves = degrees.parts('.')
  if halves.size != 2 or halves[1].size != precision.decimals { return none }
  (try halves[0].parse_digits(10)) * pow10(precision.decimals) + (try halves[1].parse_digits(10))
}

fn degrees_text(angle: Int, precision: Precision) -> Text {
  require angle >= 0
  claim steps_in(result, precision) == angle and not result.has(',')

  (whole, fraction) = (angle / precision.per_degree, angle % precision.per_degree)
  proof number_reads_back(fraction, precision.decimals)
  proof parts_join(decimal(whole), '.', zero_padded(fraction, precision.decimals))
  "{whole}.{fraction.zero_pad(precision.decimals)}"
}
