// Fits the pins to a cylinder of a real size.
part of cylinder

// Returns a pin's exact place, in the surface's parts.
spec fn parts_to(song: Tune, placed: Pin) -> Int {
  surface.parts_in(song.notes.get(placed.note)?.start else 0)
}

// Any two pins of a tooth are far enough apart, either way around, and so is each from itself.
pub spec fn has_room(song: Tune, barrel: Cylinder, face: Surface) -> Bool {
  every i, a in barrel.pins {
    every j, b in barrel.pins {
      if a.tooth == b.tooth {
        apart = parts_to(song, b) + (if i < j { 0 } else { face.turn }) - parts_to(song, a)
        face.is_enough(apart, barrel.comb[a.tooth])
      }
    }
  }
}

// The places of a tooth's first pin and its latest.
data Reach { first: Int, last: Int }

fn check_room(song: Tune, barrel: Cylinder, face: Surface) -> Bool {
  gaps = barrel.comb.map(tooth => face.gap(tooth))
  var reaches = List<Reach?>.filled(barrel.comb.size, none)
  for placed in barrel.pins {
    (at, gap) = (surface.parts_in(song.notes[placed.note].start), gaps[placed.tooth])
    if reaches[placed.tooth] is some(reach) and at - reach.last < gap { return false }
    first = reaches[placed.tooth]?.first else at
    if first + face.turn - at < gap { return false }
    reaches[placed.tooth] = Reach { first, last: at }
  }

  true
}

// Pins the tune again, with room for the holes. `unsized` is what `pin` made of it.
pub fn fit(song: Tune, take unsized: Cylinder, given: Sizes) -> Cylinder {
  face = Surface(song, unsized.lift, given)

  // Sharing would choose the same pins again, since wider gaps only take away its other choices.
  if check_room(song, unsized, face) { return unsized }

  // The silences are compared in nanoseconds, so that a tie goes as it does without sizes.
  starts = sharing.best_starts(requests_of(song), unsized.circumference)
  requests = song.notes.map(note => Request { pitch: note.pitch, at: surface.parts_in(note.start) })
  tracks = unsized.comb.map(tooth => Track { pitch: tooth.pitch, gap: face.gap(tooth) })
  chosen = sharing.assign(requests, starts, tracks, face.turn)

  var reasons = List<Reason>.filled(song.notes.size, :too_small)
  for missed in unsized.unplaceable { reasons[missed.note] = missed.reason }
  (pins, unplaceable) = sort_out(song, chosen, note => reasons[note])
  Cylinder { ..unsized, pins, unplaceable }
}

// Returns the least diameter, in steps of 0.1, at which the other sizes leave these pins as they
// are.
pub fn smallest_diameter(song: Tune, unsized: Cylinder, given: Sizes) -> Diameter? {
  // A larger cylinder never has less room, so the steps can be halved. `high` starts past the last.
  var low = 50, high = 10_001
  while low < high {
    middle = (low + high) / 2
    tried = Sizes { ..given, diameter: Millimeters.units(100 * middle) }
    if check_room(song, unsized, Surface(song, unsized.lift, tried)) {
      high = middle
    } else {
      low = middle + 1
    }
  }

  Diameter.of(Millimeters.units(100 * low))
}
