// One turn of the cylinder, and each note's exact place on it.
//
// Exactly enough room is enough, so nanoseconds won't do here. Time is counted in parts.

import ./comb { Milliseconds, Tooth }
import ./cylinder { top_speed }
import ./tune { Ticks, Tune }
import ./units { Nanoseconds, Parts }

// How many equally spaced stops a dividing head has.
pub type Divisions = Int where 2 <= it <= 100_000

// The parts in a turn, a tick and a millisecond. These have room for the most divisions.
pub type TurnParts = Int where 1 <= it <= 1 << 59
pub type TickParts = Int where 1 <= it <= 1 << 24
pub type MillisecondParts = Int where 1 <= it <= 1 << 36

pub type Turn {
  pub readonly lift: Milliseconds,
  pub readonly divisions: Divisions?,
  pub readonly per_tick: TickParts,
  pub readonly per_ms: MillisecondParts,
  pub readonly per_division: TurnParts,  // or the whole turn, if it isn't divided
  pub readonly length: TurnParts,
}
  claim @lift * @per_ms <= @length and @length == (@divisions else 1) * @per_division

// A tick lasts 60,000 / (20,160 * tempo) ms, which cancels to 125 / (42 * tempo). So a tick of 125
// parts makes a millisecond a whole number of them too. Both are then multiplied by the number of
// divisions, so that a division is a whole number of parts as well.
const tick_numerator = 125
const tick_denominator = 42

// A turn is as long as the tune, or as long as its last note needs to be lifted.
pub fn Turn.new(song: Tune, lift: Milliseconds, divisions: Divisions? = none) -> Turn {
  claim result.per_ms * 60_000 == result.per_tick * tune.ticks_per_beat * song.tempo

  count = divisions else 1
  (per_tick, per_ms) = (tick_numerator * count, tick_denominator * song.tempo * count)
  last_pluck = (song.notes.last()?.start else 0) * per_tick + lift * per_ms
  length = max(song.length * per_tick, last_pluck)
  Turn { lift, divisions, per_tick, per_ms, per_division: length / count, length }
}

// Returns where the pin goes for a note that starts at this time.
pub fn Turn.place(self, time: Ticks) -> Parts {
  claim never panics
  claim if @divisions is none { result == time * @per_tick } else { @is_division(result) }
  claim if @divisions is not none { result + @lift * @per_ms <= @length }

  written = time * @per_tick
  if @divisions is none { written } else { @nearest_division(written) * @per_division }
}

pub spec fn Turn.is_division(self, place: Int) -> Bool {
  opaque

  place % @per_division == 0
}

// Returns the nearest of the divisions that leave room for a lift, or the later of two.
fn Turn.nearest_division(self, written: Parts) -> Size {
  last = (@length - @lift * @per_ms) / @per_division
  min((2 * written + @per_division) / (2 * @per_division), last)
}

// No other division that leaves room for a lift is nearer to the note, or as near and later.
pub proof fn place_is_nearest(turn: Turn, time: Ticks, division: Size) {
  spec (written, chosen, other) =
    (time * turn.per_tick, turn.place(time), division * turn.per_division)

  require turn.divisions is not none, other + turn.lift * turn.per_ms <= turn.length

  claim distance(chosen, written) <= distance(other, written)
  claim if distance(chosen, written) == distance(other, written) { chosen >= other }
}

spec fn distance(a: Int, b: Int) -> Int { max(a - b, b - a) }

// Returns the number of the division that's at a pin's place, if the turn has any.
pub fn Turn.division_at(self, place: Parts) -> Size? {
  if @divisions is none { none } else { place / @per_division }
}

// Returns the parts that pass while a tooth is lifted and recovers.
pub fn Turn.busy(self, tooth: Tooth) -> Parts { (@lift + tooth.recovery) * @per_ms }

// The whole nanoseconds in these parts.
pub spec fn Turn.rounded(self, parts: Int) -> Int {
  opaque

  (parts * top_speed).floor_div(@per_ms)
}

// Returns how long these parts take at the written tempo, rounded down.
pub fn Turn.nanoseconds(self, parts: Parts) -> Nanoseconds {
  claim result == @rounded(parts)

  Int(i128(parts) * top_speed / @per_ms)
}

// Each note has room for its lift, and none has moved past another.
pub spec fn Turn.suits(self, song: Tune) -> Bool {
  every i, a in song.notes {
    @place(a.start) + @lift * @per_ms <= @length and every j, b in song.notes {
      if i <= j { @place(a.start) <= @place(b.start) }
    }
  }
}

pub proof fn suits_its_tune(song: Tune, lift: Milliseconds, divisions: Divisions?) {
  require every i in 1..song.notes.size { song.notes[i - 1].start <= song.notes[i].start }

  spec turn = Turn(song, lift, divisions)
  claim turn.suits(song)

  prove every a in song.notes {
    every b in song.notes {
      if a.start <= b.start { turn.place(a.start) <= turn.place(b.start) }
    }
  } by {
    keeps_order(turn, a.start, b.start)
  }
}

proof fn keeps_order(turn: Turn, a: Ticks, b: Ticks) {
  claim if a <= b { turn.place(a) <= turn.place(b) }
}

// Rounding keeps the whole milliseconds between two places in a turn. Across the seam it can take a
// nanosecond.
pub spec fn Turn.keeps_time(self, from: Int, to: Int, ms: Int) -> Bool {
  (onward, around) =
    (@rounded(to) - @rounded(from), @rounded(to) + @rounded(@length) - @rounded(from))
  (if to >= from { onward >= 0 })
    and (if to - from >= ms * @per_ms { onward >= ms * top_speed })
    and if to + @length - from >= ms * @per_ms { around + 1 >= ms * top_speed }
}

pub proof fn rounding_keeps_time(turn: Turn, from: Int, to: Int, ms: Int) {
  claim turn.keeps_time(from, to, ms)
}

pub proof fn rounds_down(turn: Turn, parts: Int) {
  spec nanoseconds = turn.rounded(parts)
  claim nanoseconds * turn.per_ms <= parts * top_speed < (nanoseconds + 1) * turn.per_ms
}

// Without divisions, a note's place rounds to where it falls on the cylinder.
pub proof fn undivided_is_written(song: Tune, lift: Milliseconds, time: Ticks) {
  spec turn = Turn(song, lift)
  claim turn.rounded(turn.place(time)) == cylinder.nanoseconds_at(time, song.tempo)

  prove turn.per_tick == tick_numerator and turn.per_ms == tick_denominator * song.tempo
}

// With or without them, it takes the same time.
pub proof fn lasts_as_written(song: Tune, lift: Milliseconds, divisions: Divisions?) {
  spec turn = Turn(song, lift, divisions)
  spec last = song.notes.last()?.start else 0
  claim turn.rounded(turn.length) == max(
    cylinder.nanoseconds_at(song.length, song.tempo),
    cylinder.nanoseconds_at(last, song.tempo) + lift * top_speed,
  )

  spec (whole, count) = (Turn(song, lift), divisions else 1)
  prove turn.length == whole.length * count and turn.per_ms == whole.per_ms * count
  rounds_down(turn, turn.length)
  prove turn.rounded(turn.length) == whole.rounded(whole.length)
  undivided_is_written(song, lift, song.length)
  spec (start, end) = (whole.place(last), whole.place(song.length))
  prove whole.length == max(end, start + lift * whole.per_ms)
  prove whole.rounded(start + lift * whole.per_ms) == whole.rounded(start) + lift * top_speed

  rounding_keeps_time(whole, end, whole.length, 0)
  rounding_keeps_time(whole, start + lift * whole.per_ms, whole.length, 0)
}
