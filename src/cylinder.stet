// The pinned cylinder.
//
// A pin touches its tooth at `at`, lifts it over the length of the lift, and then lets it go, which
// plucks it. Lengths around the cylinder are times, in the two units that units.stet describes.
part pinning, fitting, room

import ./comb { Comb, Milliseconds }
import ./sharing { Request, Track }
import ./sizes { Diameter, Millimeters, Sizes }
import ./surface { Surface }
import ./tune { Tempo, Ticks, Tune, ticks_per_beat }
import ./turn {
  Divisions, Turn, lasts_as_written, rounding_keeps_time, suits_its_tune, undivided_is_written,
}
import ./units { Nanoseconds, Parts }

// How many nanoseconds of the cylinder pass in a millisecond at the written tempo. It never goes
// faster.
pub const top_speed = 1_000_000

// `note` is an index into the tune's notes, and `tooth` into the comb. `place` is exact, and `at`
// is the same place rounded down.
pub data Pin { note: Size, tooth: Size, place: Parts, at: Nanoseconds }

pub type Reason = no_tooth | too_soon | too_small
pub data Unplaceable { note: Size, reason: Reason }

pub type Cylinder {
  pub readonly comb: Comb,
  pub readonly lift: Milliseconds,
  pub readonly turn: Turn,
  pub readonly period: Nanoseconds,  // how long a turn takes at the written tempo
  pub readonly pins: List<Pin>,      // in the order in which they reach the comb
  pub readonly unplaceable: List<Unplaceable>,
}
  // Every pin has a tooth, and lets it go within the turn.
  claim @lift * top_speed <= @period
  claim every pin in @pins {
    pin.tooth < @comb.size and pin.at + @lift * top_speed <= @period
  }
  claim every i, a in @pins {
    every j, b in @pins {
      if i < j { a.at <= b.at and a.place <= b.place }
    }
  }

  // The box is played from the exact places, rounded down to the nanosecond.
  claim @turn.lift == @lift and @period == @turn.rounded(@turn.length)
  claim every pin in @pins { pin.at == @turn.rounded(pin.place) }

  // Even at top speed, a tooth has recovered from one pin before another touches it, whether that
  // comes later in this turn or in the next.
  claim every i, a in @pins {
    every j, b in @pins {
      if a.tooth == b.tooth {
        next_touch = if i < j { b.place } else { b.place + @turn.length }
        next_touch - a.place >= (@lift + @comb[a.tooth].recovery) * @turn.per_ms
      }
    }
  }

  // Rounding both the places and the turn can take a nanosecond off that, but only across the seam.
  claim every i, a in @pins {
    every j, b in @pins {
      if a.tooth == b.tooth {
        next_touch = if i < j { b.at } else { b.at + @period + 1 }
        next_touch - (a.at + @lift * top_speed) >= @comb[a.tooth].recovery * top_speed
      }
    }
  }

  // With divisions, every pin is exactly on one.
  claim if @turn.divisions is not none {
    every pin in @pins { @turn.is_division(pin.place) }
  }

// Returns how far into the turn a moment of the tune is written, before any divisions move it.
pub fn nanoseconds_at(time: Ticks, tempo: Tempo) -> Nanoseconds {
  claim result == time * 60_000_000_000 / (tempo * ticks_per_beat)

  Int(i128(time) * (60_000 * top_speed) / (tempo * ticks_per_beat))
}

pub fn Cylinder.surface(self, given: Sizes) -> Surface { Surface { sizes: given, turn: @turn } }

// Returns where the pin lets its tooth go.
pub fn Cylinder.release_of(self, lifting: Pin) -> Int { lifting.at + @lift * top_speed }

// How many parts a pin lies from its note's exact place, early or late.
pub spec fn move_of(song: Tune, turn: Turn, placed: Pin) -> Int {
  written = (song.notes.get(placed.note)?.start else 0) * turn.per_tick
  max(placed.place - written, written - placed.place)
}

// Returns the farthest that any pin has moved, in milliseconds, rounded up.
pub fn Cylinder.farthest_move(self, song: Tune) -> Int {
  claim every placed in @pins { move_of(song, @turn, placed) <= result * @turn.per_ms }
  claim result == 0
    or any placed in @pins { move_of(song, @turn, placed) > (result - 1) * @turn.per_ms }

  var farthest = 0
  for placed in @pins {
    written = song.notes[placed.note].start * @turn.per_tick
    farthest = max(farthest, (placed.place - written).abs())
  }

  farthest.ceil_div(@turn.per_ms)
}

// Returns how many milliseconds longer a turn is than its tune, rounded up.
pub fn Cylinder.extra_time(self, song: Tune) -> Int {
  (@period - nanoseconds_at(song.length, song.tempo)).ceil_div(top_speed)
}

// How many whole milliseconds lie between two moments of a tune, by exact fractions.
spec fn whole_ms_between(start: Int, end: Int, tempo: Int) -> Int {
  require tempo > 0

  ((end - start) * 60_000).floor_div(tempo * ticks_per_beat)
}

// The extra time is what's left of the last lift when the tune ends, rounded up.
pub proof fn extra_time_is_exact(
  song: Tune,
  teeth: Comb,
  lift: Milliseconds,
  divisions: Divisions?,
) {
  require song.notes.size > 0
  require every i in 1..song.notes.size { song.notes[i - 1].start <= song.notes[i].start }

  spec last = song.notes[song.notes.size - 1].start
  claim if pin(song, teeth, lift, divisions) returns barrel {
    barrel.extra_time(song) == max(lift - whole_ms_between(last, song.length, song.tempo), 0)
  }

  lasts_as_written(song, lift, divisions)
  rounding_keeps_whole_ms(last, song.length, song.tempo)
}

// Places are rounded to the nanosecond. That never gains or loses a millisecond, since a time that
// isn't a whole one is at least 1/420,000 ms away from it, even at the fastest tempo.
proof fn rounding_keeps_whole_ms(start: Ticks, end: Ticks, tempo: Tempo) {
  spec whole = whole_ms_between(start, end, tempo)
  claim whole * top_speed
    <= nanoseconds_at(end, tempo) - nanoseconds_at(start, tempo)
    < (whole + 1) * top_speed

  // In lowest terms, a tick lasts 125 / (42 * tempo) ms.
  prove whole * tempo * 42 <= (end - start) * 125 < (whole + 1) * tempo * 42
  prove nanoseconds_at(end, tempo) * tempo * 42
    <= end * 125 * top_speed
    < (nanoseconds_at(end, tempo) + 1) * tempo * 42
}
