// One turn of the cylinder, and each note's exact place on it.
//
// Exactly enough room is enough, so nanoseconds won't do here. Time is counted in parts, of which
// both a tick and a millisecond have a whole number.

import ./comb { Milliseconds, Tooth }
import ./cylinder { top_speed }
import ./sharing { Distance }
import ./tune { Ticks, Tune }

pub type Parts = Int where 1 <= it <= 1 << 59

pub type Turn {
  pub readonly lift: Milliseconds,
  pub readonly per_tick: Parts,
  pub readonly per_ms: Parts,
  pub readonly length: Parts,
}
  claim @lift * @per_ms <= @length

// A turn is as long as the tune, or as long as its last note needs to be lifted.
pub fn Turn.new(song: Tune, lift: Milliseconds) -> Turn {
  claim result.per_ms * 60_000 == result.per_tick * tune.ticks_per_beat * song.tempo

  (per_tick, per_ms) = (125, 42 * song.tempo)
  last_pluck = (song.notes.last()?.start else 0) * per_tick + lift * per_ms
  Turn { lift, per_tick, per_ms, length: max(song.length * per_tick, last_pluck) }
}

// Returns where the pin goes for a note that starts at this time.
pub fn Turn.place(self, time: Ticks) -> Distance { time * @per_tick }

// Returns the parts that pass while a tooth is lifted and recovers.
pub fn Turn.busy(self, tooth: Tooth) -> Distance { (@lift + tooth.recovery) * @per_ms }

// Returns how long these parts take at the written tempo, rounded down.
pub fn Turn.nanoseconds(self, parts: Distance) -> Distance {
  Int(i128(parts) * top_speed / @per_ms)
}
