// Why room on the surface is enough for the teeth, the drill and the tune. None of this is built.
part of cylinder

// Wherever two holes land within the error, they have the wall between them, and if they're on one
// tooth, it has its lift and recovery. `around` is in micrometers times the turn.
pub proof fn holes_are_safe(
  song: Tune,
  barrel: Cylinder,
  face: Surface,
  i: Size,
  j: Size,
  first: Landing,
  second: Landing,
) {
  require has_room(song, barrel, face), i < barrel.pins.size, j < barrel.pins.size
  require is_within_error(song, face, barrel.pins[i], first)
  require is_within_error(song, face, barrel.pins[j], second)

  spec (a, b) = (barrel.pins[i], barrel.pins[j])
  spec circumference = face.sizes.circumference().units
  spec hole_and_wall = face.sizes.hole.units + face.sizes.wall.units
  spec onward = second.around + (if i < j { 0 } else { circumference * face.turn }) - first.around
  claim if a.tooth < b.tooth { second.along - first.along >= hole_and_wall }
  claim if a.tooth == b.tooth {
    busy = (face.lift + barrel.comb[a.tooth].recovery) * surface.parts_per_ms(face.tempo)
    onward >= hole_and_wall * face.turn and onward >= busy * circumference
  }
}

pub spec data Landing { around: Int, along: Int }

pub spec fn is_within_error(song: Tune, face: Surface, placed: Pin, landed: Landing) -> Bool {
  around = landed.around - parts_to(song, placed.note) * face.sizes.circumference().units
  along = landed.along - (placed.tooth + 1) * face.sizes.spacing.units
  error = face.sizes.error.units
  -error * face.turn <= around <= error * face.turn and -error <= along <= error
}

// At the smallest diameter or any larger, size costs no note. At any smaller step, the pins differ.
pub proof fn smallest_is_right(song: Tune, unsized: Cylinder, given: Sizes, tried: Diameter) {
  require is_unsized(song, unsized)

  claim if smallest_diameter(song, unsized, given) returns smallest {
    if fit(song, unsized, Sizes { ..given, diameter: tried }) returns fitted {
      if smallest is some(least) and tried >= least {
        fitted == unsized
      } else {
        tried.units % 100 != 0 or fitted.pins != unsized.pins
      }
    }
  }
}

// A larger cylinder never has less room.
proof fn room_grows(song: Tune, barrel: Cylinder, given: Sizes, small: Diameter, large: Diameter) {
  claim if small <= large and fits_at(song, barrel, given, small) {
    fits_at(song, barrel, given, large)
  }

  spec narrow = Surface(song, barrel.lift, Sizes { ..given, diameter: small })
  spec wide = Surface(song, barrel.lift, Sizes { ..given, diameter: large })
  if small <= large {
    prove every apart: Int {
      every tooth in barrel.comb {
        if narrow.is_enough(apart, tooth) { wide.is_enough(apart, tooth) }
      }
    } by {
      surface.enough_grows(narrow, wide, apart, tooth)
    }
  }
}

// Two notes that have room on the surface also have their tooth's time, in nanoseconds.
spec fn room_leaves_time(
  song: Tune,
  lift: Milliseconds,
  given: Sizes,
  tooth: comb.Tooth,
  a: Int,
  b: Int,
) -> Bool {
  face = Surface(song, lift, given)
  (gap, needed, turn) = (face.gap(tooth), (lift + tooth.recovery) * top_speed, turn_of(song, lift))
  at_a = place_of(song.notes.get(a)?.start else 0, song.tempo)
  at_b = place_of(song.notes.get(b)?.start else 0, song.tempo)
  (if gap <= face.turn { needed <= turn })
    and if not sharing.clash(parts_to(song, a), parts_to(song, b), gap, face.turn) {
      not sharing.clash(at_a, at_b, needed, turn)
    }
}

spec fn rounds_down_to(parts: Int, nanoseconds: Int, per_ms: Int) -> Bool {
  nanoseconds * per_ms <= parts * top_speed < (nanoseconds + 1) * per_ms
}

// The error adds at least a part to a gap. That's over 2 ns, which is more than rounding can take.
proof fn rounding_keeps_room(
  song: Tune,
  lift: Milliseconds,
  given: Sizes,
  tooth: comb.Tooth,
  a: Int,
  b: Int,
) {
  claim room_leaves_time(song, lift, given, tooth, a, b)

  spec face = Surface(song, lift, given)
  spec (start_a, start_b) = (song.notes.get(a)?.start else 0, song.notes.get(b)?.start else 0)
  spec (at_a, at_b) = (place_of(start_a, song.tempo), place_of(start_b, song.tempo))
  spec (turn, per_ms, ms) = (turn_of(song, lift), 42 * song.tempo, lift + tooth.recovery)
  turn_is_rounded(song, lift, given)
  prove face.gap(tooth) > ms * per_ms
  keeps_time(0, 0, parts_to(song, a), at_a, parts_to(song, b), at_b, ms, per_ms)
  keeps_time(0, 0, parts_to(song, b), at_b, parts_to(song, a), at_a, ms, per_ms)
  keeps_time(face.turn, turn, parts_to(song, a), at_a, parts_to(song, b), at_b, ms, per_ms)
  keeps_time(face.turn, turn, parts_to(song, b), at_b, parts_to(song, a), at_a, ms, per_ms)
}

proof fn turn_is_rounded(song: Tune, lift: Milliseconds, given: Sizes) {
  claim rounds_down_to(Surface(song, lift, given).turn, turn_of(song, lift), 42 * song.tempo)
}

proof fn keeps_time(
  turn: Int,
  turn_ns: Int,
  from: Int,
  from_ns: Int,
  to: Int,
  to_ns: Int,
  ms: Int,
  per_ms: Int,
) {
  require 0 < 2 * per_ms <= top_speed, rounds_down_to(turn, turn_ns, per_ms)
  require rounds_down_to(from, from_ns, per_ms), rounds_down_to(to, to_ns, per_ms)
  claim if to + turn - from > ms * per_ms { to_ns + turn_ns - from_ns >= ms * top_speed }
}

// A note that had no time without sizes has no room with them.
proof fn stays_listed(song: Tune, unsized: Cylinder, given: Sizes) {
  require is_unsized(song, unsized)

  spec face = Surface(song, unsized.lift, given)
  claim every missed in unsized.unplaceable {
    missed.note < song.notes.size and every index, tooth in unsized.comb {
      if tooth.pitch == song.notes[missed.note].pitch {
        lacks_room(song, unsized.pins, face, missed.note, index, face.gap(tooth))
      }
    }
  }

  prove every missed in unsized.unplaceable {
    every index, tooth in unsized.comb {
      if tooth.pitch == song.notes[missed.note].pitch {
        lacks_room(song, unsized.pins, face, missed.note, index, face.gap(tooth))
      }
    }
  } by {
    busy_lacks_room(song, unsized, given, missed.note, index)
  }
}

proof fn busy_lacks_room(song: Tune, barrel: Cylinder, given: Sizes, note: Size, index: Size) {
  require note < song.notes.size, index < barrel.comb.size
  require barrel.circumference == turn_of(song, barrel.lift)
  require every other in barrel.pins {
    other.note < song.notes.size and other.at == place_of(song.notes[other.note].start, song.tempo)
  }

  spec (face, tooth) = (Surface(song, barrel.lift, given), barrel.comb[index])
  spec (at, needed) =
    (place_of(song.notes[note].start, song.tempo), (barrel.lift + tooth.recovery) * top_speed)
  claim if is_busy(index, at, needed, barrel.pins, barrel.circumference) {
    lacks_room(song, barrel.pins, face, note, index, face.gap(tooth))
  }

  rounding_keeps_room(song, barrel.lift, given, tooth, note, note)
  prove every other in barrel.pins {
    room_leaves_time(song, barrel.lift, given, tooth, note, other.note)
  } by {
    rounding_keeps_room(song, barrel.lift, given, tooth, note, other.note)
  }
}
