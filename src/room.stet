// Why room on the surface is enough for the teeth, the drill and the tune. None of this is built.
part of cylinder

// Wherever two holes land within the error, they have the wall between them, and if they're on one
// tooth, it has its lift and recovery. `around` is in micrometers times the turn.
pub proof fn holes_are_safe(
  barrel: Cylinder,
  face: Surface,
  i: Size,
  j: Size,
  first: Landing,
  second: Landing,
) {
  require has_room(barrel, face), i < barrel.pins.size, j < barrel.pins.size
  require is_within_error(face, barrel.pins[i], first)
  require is_within_error(face, barrel.pins[j], second)

  spec (a, b) = (barrel.pins[i], barrel.pins[j])
  spec circumference = face.sizes.circumference().units
  spec hole_and_wall = face.sizes.hole.units + face.sizes.wall.units
  spec onward =
    second.around + (if i < j { 0 } else { circumference * face.turn.length }) - first.around
  claim if a.tooth < b.tooth { second.along - first.along >= hole_and_wall }
  claim if a.tooth == b.tooth {
    busy = (face.turn.lift + barrel.comb[a.tooth].recovery) * face.turn.per_ms
    onward >= hole_and_wall * face.turn.length and onward >= busy * circumference
  }
}

pub spec data Landing { around: Int, along: Int }

pub spec fn is_within_error(face: Surface, placed: Pin, landed: Landing) -> Bool {
  around = landed.around - placed.place * face.sizes.circumference().units
  along = landed.along - (placed.tooth + 1) * face.sizes.spacing.units
  error = face.sizes.error.units
  -error * face.turn.length <= around <= error * face.turn.length and -error <= along <= error
}

// At the smallest diameter or any larger, size costs no note. At any smaller step, the pins differ
// or the hole is refused.
pub proof fn smallest_is_right(song: Tune, unsized: Cylinder, given: Sizes, tried: Diameter) {
  require is_unsized(song, unsized)

  claim if smallest_diameter(unsized, given) returns smallest {
    if not sizes.allows_hole(tried, given.hole) {
      smallest is none or (smallest is some(least) and tried < least)
    } else if fit(song, unsized, Sizes { ..given, diameter: tried }) returns fitted {
      if smallest is some(least) and tried >= least {
        fitted == unsized
      } else {
        not is_whole_step(tried) or fitted.pins != unsized.pins
      }
    }
  }
}

// A larger cylinder never has less room.
proof fn room_grows(barrel: Cylinder, given: Sizes, small: Diameter, large: Diameter) {
  claim if small <= large and fits_at(barrel, given, small) { fits_at(barrel, given, large) }

  if small <= large and sizes.allows_hole(small, given.hole) {
    spec narrow = barrel.surface(Sizes { ..given, diameter: small })
    spec wide = barrel.surface(Sizes { ..given, diameter: large })
    prove every apart: Int {
      every tooth in barrel.comb {
        if narrow.is_enough(apart, tooth) { wide.is_enough(apart, tooth) }
      }
    } by {
      surface.enough_grows(narrow, wide, apart, tooth)
    }
  }
}
