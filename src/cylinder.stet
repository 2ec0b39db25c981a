// The pinned cylinder.
//
// A pin touches its tooth at `at`, lifts it over the length of the lift, and then lets it go, which
// plucks it. Lengths are measured by how long they take to pass at top speed, in nanoseconds.
part fitting, room

import ./comb { Comb, Milliseconds }
import ./sharing { Distance, Request, Track }
import ./sizes { Diameter, Millimeters, Sizes }
import ./surface { Surface }
import ./tune { Tempo, Ticks, Tune, ticks_per_beat }
import ./turn {
  Divisions, Turn, lasts_as_written, rounding_keeps_time, suits_its_tune, undivided_is_written,
}

// How far the cylinder turns in a millisecond at the written tempo. It never goes faster.
pub const top_speed = 1_000_000

// `note` is an index into the tune's notes, and `tooth` into the comb. `place` is exact, in the
// turn's parts, and `at` is the same place in nanoseconds.
pub data Pin { note: Size, tooth: Size, place: Distance, at: Distance }

pub type Reason = no_tooth | too_soon | too_small
pub data Unplaceable { note: Size, reason: Reason }

pub type Cylinder {
  pub readonly comb: Comb,
  pub readonly lift: Milliseconds,
  pub readonly turn: Turn,
  pub readonly circumference: Distance,
  pub readonly pins: List<Pin>,  // in the order in which they reach the comb
  pub readonly unplaceable: List<Unplaceable>,
  pub readonly is_rounded_short: Bool,  // whether some tooth lacks a nanosecond across the seam
}
  // Every pin has a tooth, and lets it go within the turn.
  claim @lift * top_speed <= @circumference
  claim every pin in @pins {
    pin.tooth < @comb.size and pin.at + @lift * top_speed <= @circumference
  }
  claim every i, a in @pins {
    every j, b in @pins {
      if i < j { a.at <= b.at and a.place <= b.place }
    }
  }

  // The box is played from the exact places, rounded down to the nanosecond.
  claim @turn.lift == @lift and @circumference == @turn.rounded(@turn.length)
  claim every pin in @pins { pin.at == @turn.rounded(pin.place) }

  // Even at top speed, a tooth has recovered from one pin before another touches it, whether that
  // comes later in this turn or in the next.
  claim every i, a in @pins {
    every j, b in @pins {
      if a.tooth == b.tooth {
        next_touch = if i < j { b.place } else { b.place + @turn.length }
        next_touch - a.place >= (@lift + @comb[a.tooth].recovery) * @turn.per_ms
      }
    }
  }

  // Rounding both the places and the turn can take a nanosecond off that, but only across the seam.
  claim every i, a in @pins {
    every j, b in @pins {
      if a.tooth == b.tooth {
        next_touch = if i < j { b.at } else { b.at + @circumference + Int(@is_rounded_short) }
        next_touch - (a.at + @lift * top_speed) >= @comb[a.tooth].recovery * top_speed
      }
    }
  }

  // With divisions, every pin is exactly on one.
  claim if @turn.divisions is not none {
    every pin in @pins { @turn.is_division(pin.place) }
  }

// Returns where a moment of the tune falls on the cylinder.
pub fn place_of(time: Ticks, tempo: Tempo) -> Distance {
  claim result == time * 60_000_000_000 / (tempo * ticks_per_beat)

  Int(i128(time) * (60_000 * top_speed) / (tempo * ticks_per_beat))
}

// Pins a tune for a cylinder of no particular size, where a tooth only needs the time to be lifted
// and to recover.
//
// With divisions, the notes move first and are shared afterward, since moving can bring two of them
// too close for one tooth, or far enough apart.
pub fn pin(song: Tune, teeth: Comb, lift: Milliseconds, divisions: Divisions? = none) -> Cylinder {
  require every i in 1..song.notes.size { song.notes[i - 1].start <= song.notes[i].start }

  claim result.comb == teeth and result.lift == lift and result.turn == Turn(song, lift, divisions)
  claim accounts_for(song, result) and is_unsized(song, result)

  // A listed note's reason is the true one.
  claim every missed in result.unplaceable {
    (missed.reason == :too_soon)
      == any tooth in teeth { tooth.pitch == song.notes[missed.note].pitch }
  }

  // Without divisions, a pin is at its note's time.
  claim if divisions is none {
    every each_pin in result.pins {
      each_pin.at == place_of(song.notes[each_pin.note].start, song.tempo)
    }
  }

  // A turn is as long as the tune, and only longer if its last note needs the room to be lifted.
  claim result.circumference >= place_of(song.length, song.tempo)
  claim every note in song.notes {
    place_of(note.start, song.tempo) + lift * top_speed <= result.circumference
  }

  claim result.circumference == place_of(song.length, song.tempo)
    or song.notes.is_empty()
    or any note in song.notes {
      place_of(note.start, song.tempo) + lift * top_speed == result.circumference
    }

  turn = Turn(song, lift, divisions)
  proof suits_its_tune(song, lift, divisions)
  proof lasts_as_written(song, lift, divisions)
  prove every note in song.notes {
    if divisions is none {
      turn.rounded(turn.place(note.start)) == place_of(note.start, song.tempo)
    }
  } by {
    undivided_is_written(song, lift, note.start)
  }

  gaps = teeth.map(tooth => turn.busy(tooth))
  pin_with_gaps(song, teeth, turn, gaps, note => unsized_reason(song.notes[note], teeth))
}

// Shares the notes among the teeth. `gaps` has the fewest parts between each tooth's pins.
fn pin_with_gaps(
  song: Tune,
  teeth: Comb,
  turn: Turn,
  gaps: [Distance],
  reason_for: fn(Size) -> Reason,
) -> Cylinder {
  proved require turn.suits(song), gaps.size == teeth.size
  proved require every index, tooth in teeth {
    gaps[index] >= (turn.lift + tooth.recovery) * turn.per_ms
  }

  claim result.comb == teeth and result.turn == turn
  claim accounts_for(song, result)
  claim are_apart(result.pins, gaps, turn)
  claim every missed in result.unplaceable {
    missed.note < song.notes.size
      and missed.reason == reason_for(missed.note)
      and every index, tooth in teeth {
        if tooth.pitch == song.notes[missed.note].pitch {
          lacks_room(song, result, missed.note, index, gaps[index])
        }
      }
  }

  requests = song.notes.map(note => Request { pitch: note.pitch, at: turn.place(note.start) })
  starts = sharing.best_starts(requests, turn.length)
  tracks =
    List.filled_by(teeth.size, tooth => Track { pitch: teeth[tooth].pitch, gap: gaps[tooth] })
  chosen = sharing.assign(requests, starts, tracks, turn.length)
  (pins, unplaceable) = sort_out(song, turn, chosen, reason_for)
  prove every each_pin in pins {
    each_pin.tooth < teeth.size and each_pin.place == requests[each_pin.note].at
  }

  prove are_apart(pins, gaps, turn)
  proof rounding_keeps_pins(teeth, turn, gaps, pins)
  prove every note, request in requests {
    if chosen[note] is some(tooth) {
      any other in pins { other.tooth == tooth and other.place == request.at }
    }
  }

  prove every missed in unplaceable {
    sharing.is_crowded_out(requests[missed.note], chosen, requests, tracks, turn.length)
  }

  prove every index, tooth in teeth {
    tracks[index] == Track { pitch: tooth.pitch, gap: gaps[index] }
  }

  (lift, circumference) = (turn.lift, turn.nanoseconds(turn.length))
  is_rounded_short = not clears_seam(pins, teeth, lift, circumference)
  Cylinder { comb: teeth, lift, turn, circumference, pins, unplaceable, is_rounded_short }
}

// Whether each tooth has its time from its last pin round to its first, in whole nanoseconds.
fn clears_seam(pins: [Pin], teeth: Comb, lift: Milliseconds, circumference: Distance) -> Bool {
  proved require every placed in pins { placed.tooth < teeth.size }
  claim if result {
    every i, a in pins {
      every j, b in pins {
        if j <= i and a.tooth == b.tooth {
          b.at + circumference - a.at >= (lift + teeth[a.tooth].recovery) * top_speed
        }
      }
    }
  }

  var firsts = List.filled(teeth.size, circumference)
  for done, placed in pins {
    invariant every i in 0..done { firsts[pins[i].tooth] <= pins[i].at }

    firsts[placed.tooth] = min(firsts[placed.tooth], placed.at)
    needed = (lift + teeth[placed.tooth].recovery) * top_speed
    if firsts[placed.tooth] + circumference - placed.at < needed { return false }
  }

  true
}

// Any two pins of a tooth are its gap apart, either way around, and so is each from itself.
spec fn are_apart(pins: [Pin], gaps: [Distance], turn: Turn) -> Bool {
  every i, a in pins {
    a.tooth < gaps.size and every j, b in pins {
      if a.tooth == b.tooth {
        b.place + (if i < j { 0 } else { turn.length }) - a.place >= gaps[a.tooth]
      }
    }
  }
}

fn unsized_reason(missed: tune.Note, teeth: Comb) -> Reason {
  if teeth.any(tooth => tooth.pitch == missed.pitch) { :too_soon } else { :no_tooth }
}

// Makes a pin of each note that was given a tooth, and lists the others.
fn sort_out(
  song: Tune,
  turn: Turn,
  chosen: [Size?],
  reason_for: fn(Size) -> Reason,
) -> (List<Pin>, List<Unplaceable>) {
  require chosen.size == song.notes.size

  var pins = List<Pin>(), unplaceable = List<Unplaceable>()
  for note, choice in chosen {
    invariant pins.size + unplaceable.size == note
    invariant every each_pin in pins {
      each_pin.note < note
        and chosen[each_pin.note] == each_pin.tooth
        and each_pin.place == turn.place(song.notes[each_pin.note].start)
        and each_pin.at == turn.rounded(each_pin.place)
    }

    invariant every i, a in pins {
      every j, b in pins {
        if i < j { a.note < b.note }
      }
    }

    invariant every n in 0..note {
      chosen[n] is none or any each_pin in pins { each_pin.note == n }
    }

    invariant every missed in unplaceable {
      missed.note < note
        and chosen[missed.note] is none
        and missed.reason == reason_for(missed.note)
    }

    // Each note so far is in one list or the other, and no later note is in either.
    invariant every n in 0..chosen.size {
      pins.count(each_pin => each_pin.note == n) + unplaceable.count(missed => missed.note == n)
        == Int(n < note)
    }

    if choice is some(tooth) {
      place = turn.place(song.notes[note].start)
      pins.push(Pin { note, tooth, place, at: turn.nanoseconds(place) })
    } else {
      unplaceable.push(Unplaceable { note, reason: reason_for(note) })
    }
  }

  (pins, unplaceable)
}

pub fn Cylinder.surface(self, given: Sizes) -> Surface { Surface { sizes: given, turn: @turn } }

// Returns where the pin lets its tooth go.
pub fn Cylinder.release_of(self, lifting: Pin) -> Int { lifting.at + @lift * top_speed }

// How many parts a pin lies from its note's exact place, early or late.
pub spec fn move_of(song: Tune, turn: Turn, placed: Pin) -> Int {
  written = (song.notes.get(placed.note)?.start else 0) * turn.per_tick
  max(placed.place - written, written - placed.place)
}

// Returns the farthest that any pin has moved, in milliseconds, rounded up.
pub fn Cylinder.farthest_move(self, song: Tune) -> Int {
  claim every placed in @pins { move_of(song, @turn, placed) <= result * @turn.per_ms }
  claim result == 0
    or any placed in @pins { move_of(song, @turn, placed) > (result - 1) * @turn.per_ms }

  var farthest = 0
  for placed in @pins {
    written = song.notes[placed.note].start * @turn.per_tick
    farthest = max(farthest, (placed.place - written).abs())
  }

  farthest.ceil_div(@turn.per_ms)
}

// Returns how many milliseconds longer a turn is than its tune, rounded up.
pub fn Cylinder.extra_time(self, song: Tune) -> Int {
  (@circumference - place_of(song.length, song.tempo)).ceil_div(top_speed)
}

// How many whole milliseconds lie between two moments of a tune, by exact fractions.
spec fn whole_ms_between(start: Int, end: Int, tempo: Int) -> Int {
  require tempo > 0

  ((end - start) * 60_000).floor_div(tempo * ticks_per_beat)
}

// The extra time is what's left of the last lift when the tune ends, rounded up.
pub proof fn extra_time_is_exact(
  song: Tune,
  teeth: Comb,
  lift: Milliseconds,
  divisions: Divisions?,
) {
  require song.notes.size > 0
  require every i in 1..song.notes.size { song.notes[i - 1].start <= song.notes[i].start }

  spec last = song.notes[song.notes.size - 1].start
  claim if pin(song, teeth, lift, divisions) returns barrel {
    barrel.extra_time(song) == max(lift - whole_ms_between(last, song.length, song.tempo), 0)
  }

  lasts_as_written(song, lift, divisions)
  rounding_keeps_whole_ms(last, song.length, song.tempo)
}

// Places are rounded to the nanosecond. That never gains or loses a millisecond, since a time that
// isn't a whole one is at least 1/420,000 ms away from it, even at the fastest tempo.
proof fn rounding_keeps_whole_ms(start: Ticks, end: Ticks, tempo: Tempo) {
  spec whole = whole_ms_between(start, end, tempo)
  claim whole * top_speed <= place_of(end, tempo) - place_of(start, tempo) < (whole + 1) * top_speed

  // In lowest terms, a tick lasts 125 / (42 * tempo) ms.
  prove whole * tempo * 42 <= (end - start) * 125 < (whole + 1) * tempo * 42
  prove place_of(end, tempo) * tempo * 42
    <= end * 125 * top_speed
    < (place_of(end, tempo) + 1) * tempo * 42
}
