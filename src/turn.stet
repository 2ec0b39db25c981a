// One turn of the cylinder, and each note's exact place on it.
//
// Exactly enough room is enough, so nanoseconds won't do here. Time is counted in parts, of which a
// tick, a millisecond and a division each have a whole number.

import ./comb { Milliseconds, Tooth }
import ./cylinder { top_speed }
import ./sharing { Distance }
import ./tune { Ticks, Tune }

// How many equally spaced stops a dividing head has.
pub type Divisions = Int where 2 <= it <= 100_000

pub type Parts = Int where 1 <= it <= 1 << 59

pub type Turn {
  pub readonly lift: Milliseconds,
  pub readonly divisions: Divisions?,
  pub readonly per_tick: Parts,
  pub readonly per_ms: Parts,
  pub readonly per_division: Parts,  // or the whole turn, if it isn't divided
  pub readonly length: Parts,
}
  claim @lift * @per_ms <= @length and @length == (@divisions else 1) * @per_division

// A turn is as long as the tune, or as long as its last note needs to be lifted.
pub fn Turn.new(song: Tune, lift: Milliseconds, divisions: Divisions? = none) -> Turn {
  claim result.per_ms * 60_000 == result.per_tick * tune.ticks_per_beat * song.tempo

  count = divisions else 1
  (per_tick, per_ms) = (125 * count, 42 * song.tempo * count)
  last_pluck = (song.notes.last()?.start else 0) * per_tick + lift * per_ms
  length = max(song.length * per_tick, last_pluck)
  Turn { lift, divisions, per_tick, per_ms, per_division: length / count, length }
}

// Returns where the pin goes for a note that starts at this time.
pub fn Turn.place(self, time: Ticks) -> Distance {
  written = time * @per_tick
  if @divisions is none { written } else { @nearest_division(written) * @per_division }
}

// Returns the nearest of the divisions that leave room for a lift, or the later of two.
fn Turn.nearest_division(self, written: Distance) -> Size {
  claim @has_lift_room(result)
  claim every other: Size {
    if @has_lift_room(other) and other != result {
      (ours, theirs) = (@distance(result, written), @distance(other, written))
      ours < theirs or (ours == theirs and other < result)
    }
  }

  last = (@length - @lift * @per_ms) / @per_division
  min((2 * written + @per_division) / (2 * @per_division), last)
}

spec fn Turn.has_lift_room(self, division: Int) -> Bool {
  division * @per_division + @lift * @per_ms <= @length
}

spec fn Turn.distance(self, division: Int, place: Int) -> Int {
  max(division * @per_division - place, place - division * @per_division)
}

// Returns the number of the division that's at a pin's place, if the turn has any.
pub fn Turn.division_at(self, place: Distance) -> Size? {
  if @divisions is none { none } else { place / @per_division }
}

// Returns the parts that pass while a tooth is lifted and recovers.
pub fn Turn.busy(self, tooth: Tooth) -> Distance { (@lift + tooth.recovery) * @per_ms }

// Returns how long these parts take at the written tempo, rounded down.
pub fn Turn.nanoseconds(self, parts: Distance) -> Distance {
  Int(i128(parts) * top_speed / @per_ms)
}
