// Places the pins: every note of a tune gets one, or is listed as unplaceable.
part of cylinder

// Every note is exactly one pin, at its time and on a tooth of its pitch, or is listed once.
spec fn accounts_for(song: Tune, barrel: Cylinder) -> Bool {
  barrel.pins.size + barrel.unplaceable.size == song.notes.size
    and (every note in 0..song.notes.size {
      barrel.pins.count(each_pin => each_pin.note == note)
          + barrel.unplaceable.count(missed => missed.note == note)
        == 1
    })
    and every each_pin in barrel.pins {
      each_pin.note < song.notes.size
        and barrel.comb[each_pin.tooth].pitch == song.notes[each_pin.note].pitch
        and each_pin.place == barrel.turn.place(song.notes[each_pin.note].start)
    }
}

// Whether a pin for this note would be too close to itself, or to one of the tooth's pins.
spec fn lacks_room(song: Tune, barrel: Cylinder, note: Int, tooth: Int, gap: Int) -> Bool {
  place = barrel.turn.place(song.notes.get(note)?.start else 0)
  gap > barrel.turn.length or any other in barrel.pins {
    other.tooth == tooth and sharing.clash(place, other.place, gap, barrel.turn.length)
  }
}

// What `pin` makes of a tune. A note is only listed if every tooth of its pitch is busy at its
// place, in exact time.
pub spec fn is_unsized(song: Tune, barrel: Cylinder) -> Bool {
  (every i in 1..song.notes.size { song.notes[i - 1].start <= song.notes[i].start })
    and barrel.turn == Turn(song, barrel.lift, barrel.turn.divisions)
    and accounts_for(song, barrel)
    and every missed in barrel.unplaceable {
      missed.note < song.notes.size
        and missed.reason != :too_small
        and every index, tooth in barrel.comb {
          if tooth.pitch == song.notes[missed.note].pitch {
            lacks_room(
              song,
              barrel,
              missed.note,
              index,
              (barrel.lift + tooth.recovery) * barrel.turn.per_ms,
            )
          }
        }
    }
}

// Any two pins of a tooth are its gap apart, either way around, and so is each from itself.
spec fn are_apart(pins: [Pin], gaps: [Parts], turn: Turn) -> Bool {
  every i, a in pins {
    a.tooth < gaps.size and every j, b in pins {
      if a.tooth == b.tooth {
        b.place + (if i < j { 0 } else { turn.length }) - a.place >= gaps[a.tooth]
      }
    }
  }
}

// Pins a tune for a cylinder of no particular size, where a tooth only needs the time to be lifted
// and to recover.
//
// With divisions, the notes move first and are shared afterward, since moving can bring two of them
// too close for one tooth, or far enough apart.
pub fn pin(song: Tune, teeth: Comb, lift: Milliseconds, divisions: Divisions? = none) -> Cylinder {
  require every i in 1..song.notes.size { song.notes[i - 1].start <= song.notes[i].start }

  claim result.comb == teeth and result.lift == lift and result.turn == Turn(song, lift, divisions)
  claim accounts_for(song, result) and is_unsized(song, result)

  // A listed note's reason is the true one.
  claim every missed in result.unplaceable {
    (missed.reason == :too_soon)
      == any tooth in teeth { tooth.pitch == song.notes[missed.note].pitch }
  }

  // Without divisions, a pin is at its note's time.
  claim if divisions is none {
    every each_pin in result.pins {
      each_pin.at == nanoseconds_at(song.notes[each_pin.note].start, song.tempo)
    }
  }

  // A turn is as long as the tune, and only longer if its last note needs the room to be lifted.
  claim result.period >= nanoseconds_at(song.length, song.tempo)
  claim every note in song.notes {
    nanoseconds_at(note.start, song.tempo) + lift * top_speed <= result.period
  }

  claim result.period == nanoseconds_at(song.length, song.tempo)
    or song.notes.is_empty()
    or any note in song.notes {
      nanoseconds_at(note.start, song.tempo) + lift * top_speed == result.period
    }

  turn = Turn(song, lift, divisions)
  proof suits_its_tune(song, lift, divisions)
  proof lasts_as_written(song, lift, divisions)
  prove every note in song.notes {
    if divisions is none {
      turn.rounded(turn.place(note.start)) == nanoseconds_at(note.start, song.tempo)
    }
  } by {
    undivided_is_written(song, lift, note.start)
  }

  gaps = teeth.map(tooth => turn.busy(tooth))
  pin_with_gaps(song, teeth, turn, gaps, note => unsized_reason(song.notes[note], teeth))
}

fn unsized_reason(missed: tune.Note, teeth: Comb) -> Reason {
  if teeth.any(tooth => tooth.pitch == missed.pitch) { :too_soon } else { :no_tooth }
}

// Shares the notes among the teeth. `gaps` has the fewest parts between each tooth's pins.
fn pin_with_gaps(
  song: Tune,
  teeth: Comb,
  turn: Turn,
  gaps: [Parts],
  reason_for: fn(Size) -> Reason,
) -> Cylinder {
  proved require turn.suits(song), gaps.size == teeth.size
  proved require every index, tooth in teeth {
    gaps[index] >= (turn.lift + tooth.recovery) * turn.per_ms
  }

  claim result.comb == teeth and result.turn == turn
  claim accounts_for(song, result)
  claim are_apart(result.pins, gaps, turn)
  claim every missed in result.unplaceable {
    missed.note < song.notes.size
      and missed.reason == reason_for(missed.note)
      and every index, tooth in teeth {
        if tooth.pitch == song.notes[missed.note].pitch {
          lacks_room(song, result, missed.note, index, gaps[index])
        }
      }
  }

  requests = song.notes.map(note => Request { pitch: note.pitch, place: turn.place(note.start) })
  starts = sharing.best_starts(requests, turn.length)
  tracks =
    List.filled_by(teeth.size, tooth => Track { pitch: teeth[tooth].pitch, gap: gaps[tooth] })
  chosen = sharing.assign(requests, starts, tracks, turn.length)
  (pins, unplaceable) = sort_out(song, turn, chosen, reason_for)
  prove every each_pin in pins {
    each_pin.tooth < teeth.size and each_pin.place == requests[each_pin.note].place
  }

  prove are_apart(pins, gaps, turn)
  proof rounding_keeps_pins(teeth, turn, gaps, pins)
  prove every note, request in requests {
    if chosen[note] is some(tooth) {
      any other in pins { other.tooth == tooth and other.place == request.place }
    }
  }

  prove every missed in unplaceable {
    sharing.is_crowded_out(requests[missed.note], chosen, requests, tracks, turn.length)
  }

  prove every index, tooth in teeth {
    tracks[index] == Track { pitch: tooth.pitch, gap: gaps[index] }
  }

  (lift, period) = (turn.lift, turn.nanoseconds(turn.length))
  Cylinder { comb: teeth, lift, turn, period, pins, unplaceable }
}

// Makes a pin of each note that was given a tooth, and lists the others.
fn sort_out(
  song: Tune,
  turn: Turn,
  chosen: [Size?],
  reason_for: fn(Size) -> Reason,
) -> (List<Pin>, List<Unplaceable>) {
  require chosen.size == song.notes.size

  var pins = List<Pin>(), unplaceable = List<Unplaceable>()
  for note, choice in chosen {
    invariant pins.size + unplaceable.size == note
    invariant every each_pin in pins {
      each_pin.note < note
        and chosen[each_pin.note] == each_pin.tooth
        and each_pin.place == turn.place(song.notes[each_pin.note].start)
        and each_pin.at == turn.rounded(each_pin.place)
    }

    invariant every i, a in pins {
      every j, b in pins {
        if i < j { a.note < b.note }
      }
    }

    invariant every n in 0..note {
      chosen[n] is none or any each_pin in pins { each_pin.note == n }
    }

    invariant every missed in unplaceable {
      missed.note < note
        and chosen[missed.note] is none
        and missed.reason == reason_for(missed.note)
    }

    // Each note so far is in one list or the other, and no later note is in either.
    invariant every n in 0..chosen.size {
      pins.count(each_pin => each_pin.note == n) + unplaceable.count(missed => missed.note == n)
        == Int(n < note)
    }

    if choice is some(tooth) {
      place = turn.place(song.notes[note].start)
      pins.push(Pin { note, tooth, place, at: turn.nanoseconds(place) })
    } else {
      unplaceable.push(Unplaceable { note, reason: reason_for(note) })
    }
  }

  (pins, unplaceable)
}

// Pins that have their teeth's time exactly still have it in nanoseconds, but for one across the
// seam.
proof fn rounding_keeps_pins(teeth: Comb, turn: Turn, gaps: [Parts], pins: [Pin]) {
  require gaps.size == teeth.size, are_apart(pins, gaps, turn)
  require every index, tooth in teeth { gaps[index] >= (turn.lift + tooth.recovery) * turn.per_ms }

  require every a in pins {
    a.at == turn.rounded(a.place) and a.place + turn.lift * turn.per_ms <= turn.length
  }

  spec period = turn.rounded(turn.length)
  claim turn.lift * top_speed <= period
  claim every a in pins { a.at + turn.lift * top_speed <= period }
  claim every a in pins {
    every b in pins {
      if a.place <= b.place { a.at <= b.at }
    }
  }

  claim every i, a in pins {
    every j, b in pins {
      if a.tooth == b.tooth {
        next_touch = if i < j { b.at } else { b.at + period + 1 }
        next_touch - a.at >= (turn.lift + teeth[a.tooth].recovery) * top_speed
      }
    }
  }

  prove every a in pins {
    every b in pins {
      turn.keeps_time(a.place, b.place, turn.lift + teeth[a.tooth].recovery)
    }
  }
}
