// Pins a cylinder whose holes have to be on a dividing head's divisions.
part of cylinder

// The notes move first, and are shared afterward, since moving can bring two of them too close for
// one tooth, or far enough apart.
pub fn pin_on_divisions(
  song: Tune,
  teeth: Comb,
  lift: Milliseconds,
  divisions: Divisions,
) -> Cylinder {
  require every i in 1..song.notes.size { song.notes[i - 1].start <= song.notes[i].start }

  claim result.comb == teeth and result.lift == lift and result.turn == Turn(song, lift, divisions)
  claim accounts_for(song, result)

  // A note is only listed if every tooth of its pitch is busy at its division, and its reason is
  // the true one.
  claim every missed in result.unplaceable {
    missed.note < song.notes.size and every index, tooth in teeth {
      if tooth.pitch == song.notes[missed.note].pitch {
        lacks_room(song, result, missed.note, index, (lift + tooth.recovery) * result.turn.per_ms)
      }
    }
  }

  claim every missed in result.unplaceable {
    (missed.reason == :too_soon)
      == any tooth in teeth { tooth.pitch == song.notes[missed.note].pitch }
  }

  claim is_unsized(song, result)

  turn = Turn(song, lift, divisions)
  proof suits_its_tune(song, lift, divisions)
  pin_unsized(song, teeth, turn)
}

// How many parts a pin lies from its note's exact place, early or late.
pub spec fn move_of(song: Tune, turn: Turn, placed: Pin) -> Int {
  written = (song.notes.get(placed.note)?.start else 0) * turn.per_tick
  max(placed.place - written, written - placed.place)
}

// Returns the farthest that any pin has moved, in milliseconds, rounded up.
pub fn Cylinder.farthest_move(self, song: Tune) -> Int {
  claim every placed in @pins { move_of(song, @turn, placed) <= result * @turn.per_ms }
  claim result == 0
    or any placed in @pins { move_of(song, @turn, placed) > (result - 1) * @turn.per_ms }

  var farthest = 0
  for placed in @pins {
    written = song.notes[placed.note].start * @turn.per_tick
    farthest = max(farthest, (placed.place - written).abs())
  }

  farthest.ceil_div(@turn.per_ms)
}
