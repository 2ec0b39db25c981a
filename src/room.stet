// Why room on the surface is enough for the teeth, the drill and the tune. None of this is built.
part of cylinder

// Wherever two holes land within the error, they have the wall between them, and if they're on one
// tooth, it has its lift and recovery. `around` is in micrometers times the turn.
pub proof fn holes_are_safe(
  barrel: Cylinder,
  face: Surface,
  i: Size,
  j: Size,
  first: Landing,
  second: Landing,
) {
  require has_room(barrel, face), i < barrel.pins.size, j < barrel.pins.size
  require is_within_error(face, barrel.pins[i], first)
  require is_within_error(face, barrel.pins[j], second)

  spec (a, b) = (barrel.pins[i], barrel.pins[j])
  spec circumference = face.sizes.circumference().units
  spec hole_and_wall = face.sizes.hole.units + face.sizes.wall.units
  spec onward =
    second.around + (if i < j { 0 } else { circumference * face.turn.length }) - first.around
  claim if a.tooth < b.tooth { second.along - first.along >= hole_and_wall }
  claim if a.tooth == b.tooth {
    busy = (face.turn.lift + barrel.comb[a.tooth].recovery) * face.turn.per_ms
    onward >= hole_and_wall * face.turn.length and onward >= busy * circumference
  }
}

pub spec data Landing { around: Int, along: Int }

pub spec fn is_within_error(face: Surface, placed: Pin, landed: Landing) -> Bool {
  around = landed.around - placed.place * face.sizes.circumference().units
  along = landed.along - (placed.tooth + 1) * face.sizes.spacing.units
  error = face.sizes.error.units
  -error * face.turn.length <= around <= error * face.turn.length and -error <= along <= error
}

// At the smallest diameter or any larger, size costs no note. At any smaller step, the pins differ.
pub proof fn smallest_is_right(song: Tune, unsized: Cylinder, given: Sizes, tried: Diameter) {
  require is_unsized(song, unsized)

  claim if smallest_diameter(unsized, given) returns smallest {
    if fit(song, unsized, Sizes { ..given, diameter: tried }) returns fitted {
      if smallest is some(least) and tried >= least {
        fitted == unsized
      } else {
        tried.units % 100 != 0 or fitted.pins != unsized.pins
      }
    }
  }
}

// A larger cylinder never has less room.
proof fn room_grows(barrel: Cylinder, given: Sizes, small: Diameter, large: Diameter) {
  claim if small <= large and fits_at(barrel, given, small) { fits_at(barrel, given, large) }

  spec narrow = barrel.surface(Sizes { ..given, diameter: small })
  spec wide = barrel.surface(Sizes { ..given, diameter: large })
  if small <= large {
    prove every apart: Int {
      every tooth in barrel.comb {
        if narrow.is_enough(apart, tooth) { wide.is_enough(apart, tooth) }
      }
    } by {
      surface.enough_grows(narrow, wide, apart, tooth)
    }
  }
}

// Two places that have room on the surface also have their tooth's time, in nanoseconds.
spec fn room_leaves_time(face: Surface, tooth: comb.Tooth, a: Distance, b: Distance) -> Bool {
  (turn, gap, needed) = (face.turn, face.gap(tooth), (face.turn.lift + tooth.recovery) * top_speed)
  circumference = turn.nanoseconds(turn.length)
  (if gap <= turn.length { needed <= circumference })
    and if not sharing.clash(a, b, gap, turn.length) {
      not sharing.clash(turn.nanoseconds(a), turn.nanoseconds(b), needed, circumference)
    }
}

spec fn rounds_down_to(parts: Int, nanoseconds: Int, per_ms: Int) -> Bool {
  nanoseconds * per_ms <= parts * top_speed < (nanoseconds + 1) * per_ms
}

// The error adds at least a part to a gap. That's over 2 ns, which is more than rounding can take.
proof fn rounding_keeps_room(face: Surface, tooth: comb.Tooth, a: Distance, b: Distance) {
  claim room_leaves_time(face, tooth, a, b)

  spec turn = face.turn
  spec (at_a, at_b, whole) =
    (turn.nanoseconds(a), turn.nanoseconds(b), turn.nanoseconds(turn.length))
  spec ms = turn.lift + tooth.recovery
  prove face.gap(tooth) > ms * turn.per_ms
  keeps_time(0, 0, a, at_a, b, at_b, ms, turn.per_ms)
  keeps_time(0, 0, b, at_b, a, at_a, ms, turn.per_ms)
  keeps_time(turn.length, whole, a, at_a, b, at_b, ms, turn.per_ms)
  keeps_time(turn.length, whole, b, at_b, a, at_a, ms, turn.per_ms)
}

proof fn keeps_time(
  turn: Int,
  turn_ns: Int,
  from: Int,
  from_ns: Int,
  to: Int,
  to_ns: Int,
  ms: Int,
  per_ms: Int,
) {
  require 0 < 2 * per_ms <= top_speed, rounds_down_to(turn, turn_ns, per_ms)
  require rounds_down_to(from, from_ns, per_ms), rounds_down_to(to, to_ns, per_ms)
  claim if to + turn - from > ms * per_ms { to_ns + turn_ns - from_ns >= ms * top_speed }
}

// A note that had no time without sizes has no room with them.
proof fn stays_listed(song: Tune, unsized: Cylinder, given: Sizes) {
  require is_unsized(song, unsized)

  spec face = unsized.surface(given)
  claim every missed in unsized.unplaceable {
    missed.note < song.notes.size and every index, tooth in unsized.comb {
      if tooth.pitch == song.notes[missed.note].pitch {
        lacks_room(song, unsized, missed.note, index, face.gap(tooth))
      }
    }
  }

  prove every missed in unsized.unplaceable {
    every index, tooth in unsized.comb {
      if tooth.pitch == song.notes[missed.note].pitch {
        lacks_room(song, unsized, missed.note, index, face.gap(tooth))
      }
    }
  } by {
    busy_lacks_room(song, unsized, given, missed.note, index)
  }
}

proof fn busy_lacks_room(song: Tune, barrel: Cylinder, given: Sizes, note: Size, index: Size) {
  require note < song.notes.size, index < barrel.comb.size
  require barrel.turn == Turn(song, barrel.lift)

  spec (face, tooth) = (barrel.surface(given), barrel.comb[index])
  spec place = barrel.turn.place(song.notes[note].start)
  spec (at, needed) =
    (place_of(song.notes[note].start, song.tempo), (barrel.lift + tooth.recovery) * top_speed)
  claim if is_busy(index, at, needed, barrel.pins, barrel.circumference) {
    lacks_room(song, barrel, note, index, face.gap(tooth))
  }

  rounding_keeps_room(face, tooth, place, place)
  prove every other in barrel.pins { room_leaves_time(face, tooth, place, other.place) } by {
    rounding_keeps_room(face, tooth, place, other.place)
  }
}
