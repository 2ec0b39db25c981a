// Fits the pins to a cylinder of a real size.
part of cylinder

// Pin `j` is far enough after pin `i`, in this turn if it's the later one, and otherwise in the
// next.
spec fn are_clear(barrel: Cylinder, face: Surface, i: Int, j: Int) -> Bool {
  if barrel.pins.get(i) is some(a) and barrel.pins.get(j) is some(b) and a.tooth == b.tooth {
    apart = b.place + (if i < j { 0 } else { face.turn.length }) - a.place
    face.is_enough(apart, barrel.comb[a.tooth])
  } else {
    true
  }
}

// Any two pins of a tooth are far enough apart, either way around, and so is each from itself.
pub spec fn has_room(barrel: Cylinder, face: Surface) -> Bool {
  every i in 0..barrel.pins.size {
    every j in 0..barrel.pins.size { are_clear(barrel, face, i, j) }
  }
}

// A tooth's first pin and its latest.
data Reach { first: Size, last: Size }

fn check_room(barrel: Cylinder, face: Surface) -> Bool {
  claim result == has_room(barrel, face)

  gaps = barrel.comb.map(tooth => face.gap(tooth))
  var reaches = List<Reach?>.filled(barrel.comb.size, none)
  for index, placed in barrel.pins {
    invariant every tooth, reach in reaches {
      if reach is some(ends) {
        ends.first < index
          and barrel.pins[ends.first].tooth == tooth
          and ends.last < index
          and barrel.pins[ends.last].tooth == tooth
      }
    }

    invariant every i in 0..index {
      reaches[barrel.pins[i].tooth] is some(ends) and ends.first <= i <= ends.last
    }

    invariant every i in 0..index {
      every j in 0..index { are_clear(barrel, face, i, j) }
    }

    (place, gap) = (placed.place, gaps[placed.tooth])
    if reaches[placed.tooth] is some(ends) and place - barrel.pins[ends.last].place < gap {
      return false
    }

    first = reaches[placed.tooth]?.first else index
    if barrel.pins[first].place + face.turn.length - place < gap { return false }

    reaches[placed.tooth] = Reach { first, last: index }
  }

  true
}

// Pins the tune again, with room for the holes.
pub fn fit(song: Tune, take unsized: Cylinder, given: Sizes) -> Cylinder {
  proved require is_unsized(song, unsized)

  spec before = old unsized
  spec real = before.surface(given)
  claim result.comb == before.comb and result.lift == before.lift
  claim result.turn == before.turn and result.period == before.period
  claim has_room(result, real)
  claim if has_room(before, real) { result == before }

  claim accounts_for(song, result)

  // A note is only listed if no tooth of its pitch has room for it.
  claim every missed in result.unplaceable {
    missed.note < song.notes.size and every index, tooth in result.comb {
      if tooth.pitch == song.notes[missed.note].pitch {
        lacks_room(song, result, missed.note, index, real.gap(tooth))
      }
    }
  }

  // The cylinder is blamed for just the notes that have a pin without sizes.
  claim every missed in result.unplaceable {
    if missed.reason == :too_small {
      before.pins.count(each_pin => each_pin.note == missed.note) == 1
    } else {
      before.unplaceable.has(missed)
    }
  }

  face = unsized.surface(given)

  // Sharing would choose the same pins again, since wider gaps only take away its other choices.
  if check_room(unsized, face) { return unsized }

  var reasons = List<Reason>.filled(song.notes.size, :too_small)
  for index, missed in unsized.unplaceable {
    invariant every note in 0..song.notes.size {
      if reasons[note] == :too_small {
        every k in 0..index { unsized.unplaceable[k].note != note }
      } else {
        any k in 0..index {
          unsized.unplaceable[k] == Unplaceable { note, reason: reasons[note] }
        }
      }
    }

    reasons[missed.note] = missed.reason
  }

  prove every note in 0..song.notes.size {
    if reasons[note] == :too_small {
      unsized.unplaceable.count(missed => missed.note == note) == 0
        and unsized.pins.count(each_pin => each_pin.note == note) == 1
    }
  }

  proof suits_its_tune(song, unsized.lift, unsized.turn.divisions)
  gaps = unsized.comb.map(tooth => face.gap(tooth))
  pin_with_gaps(song, unsized.comb, unsized.turn, gaps, note => reasons[note])
}

pub spec fn fits_at(barrel: Cylinder, given: Sizes, diameter: Diameter) -> Bool {
  sizes.allows_hole(diameter, given.hole)
    and has_room(barrel, barrel.surface(Sizes { ..given, diameter }))
}

// The smallest diameter is reported in steps of this many micrometers.
const diameter_step = 100

// It's a whole number of tenths of a millimeter.
pub spec fn is_whole_step(diameter: Diameter) -> Bool { diameter.units % 100 == 0 }

// Returns the least diameter, in steps of 0.1, that allows the hole and leaves these pins as they
// are.
pub fn smallest_diameter(unsized: Cylinder, given: Sizes) -> Diameter? {
  claim if result is some(least) { is_whole_step(least) }
  claim every diameter: Diameter {
    if result is some(least) and diameter >= least {
      fits_at(unsized, given, diameter)
    } else {
      not is_whole_step(diameter) or not fits_at(unsized, given, diameter)
    }
  }

  // A larger cylinder never has less room, so the steps can be halved. `high` starts past the last.
  var low = sizes.narrowest_diameter(given.hole).units.ceil_div(diameter_step)
  var high = sizes.max_diameter.units / diameter_step + 1
  while low < high {
    invariant every diameter: Diameter {
      if diameter.units >= diameter_step * high { fits_at(unsized, given, diameter) }
    }

    // Every step below `low` is known to be too small.
    invariant every diameter: Diameter {
      if diameter.units <= diameter_step * (low - 1) { not fits_at(unsized, given, diameter) }
    }

    middle = (low + high) / 2
    tried = Sizes { ..given, diameter: Millimeters.units(diameter_step * middle) }
    if check_room(unsized, unsized.surface(tried)) {
      prove every diameter: Diameter {
        if diameter >= tried.diameter { fits_at(unsized, given, diameter) }
      } by {
        room_grows(unsized, given, tried.diameter, diameter)
      }

      high = middle
    } else {
      prove every diameter: Diameter {
        if diameter <= tried.diameter { not fits_at(unsized, given, diameter) }
      } by {
        room_grows(unsized, given, diameter, tried.diameter)
      }

      low = middle + 1
    }
  }

  Diameter.of(Millimeters.units(diameter_step * low))
}
