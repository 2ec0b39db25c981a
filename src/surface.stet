// The surface of a real cylinder, with one turn of a tune laid around it.
//
// Exactly enough room is enough, so nanoseconds won't do here. Time is counted in parts, of which
// both a tick and a millisecond have a whole number.

import ./comb { Milliseconds, Tooth }
import ./sharing { Distance }
import ./sizes { Millimeters, Sizes }
import ./tune { Tempo, Ticks, Tune }

pub fn parts_in(time: Ticks) -> Distance { 125 * time }

pub fn parts_per_ms(tempo: Tempo) -> Int {
  claim result * 60_000 == parts_in(tune.ticks_per_beat) * tempo

  42 * tempo
}

pub type Turn = Int where 1 <= it <= 1 << 42

pub data Surface { sizes: Sizes, tempo: Tempo, lift: Milliseconds, turn: Turn }

pub fn Surface.new(song: Tune, lift: Milliseconds, given: Sizes) -> Surface {
  last_pluck = parts_in(song.notes.last()?.start else 0) + lift * parts_per_ms(song.tempo)
  Surface { sizes: given, tempo: song.tempo, lift, turn: max(parts_in(song.length), last_pluck) }
}

// Whether two pins of a tooth may be this many parts apart. Lengths are multiplied by the turn, to
// keep them whole.
pub spec fn Surface.is_enough(self, apart: Int, tooth: Tooth) -> Bool {
  around = @sizes.circumference().units
  left = apart * around - 2 * @sizes.error.units * @turn
  left >= (@sizes.hole.units + @sizes.wall.units) * @turn
    and left >= (@lift + tooth.recovery) * parts_per_ms(@tempo) * around
}

// Returns the fewest parts that may lie between two pins of a tooth.
pub fn Surface.gap(self, tooth: Tooth) -> Distance {
  claim every apart: Int { (apart >= result) == @is_enough(apart, tooth) }

  around = @sizes.circumference().units
  for_wall = sizes.least_spacing(@sizes.hole, @sizes.wall, @sizes.error).units * @turn
  for_error = 2 * @sizes.error.units * @turn
  busy = (@lift + tooth.recovery) * parts_per_ms(@tempo)
  max(for_wall.ceil_div(around), busy + for_error.ceil_div(around))
}

pub proof fn enough_grows(narrow: Surface, wide: Surface, apart: Int, tooth: Tooth) {
  require narrow.sizes.diameter <= wide.sizes.diameter
  require narrow.turn == wide.turn, narrow.tempo == wide.tempo, narrow.lift == wide.lift
  require wide.sizes == Sizes { ..narrow.sizes, diameter: wide.sizes.diameter }
  claim if narrow.is_enough(apart, tooth) { wide.is_enough(apart, tooth) }

  spec (small, large) = (narrow.sizes.circumference().units, wide.sizes.circumference().units)
  spec busy = (narrow.lift + tooth.recovery) * parts_per_ms(narrow.tempo)
  if narrow.is_enough(apart, tooth) {
    prove 0 < small <= large
    scaling_keeps_order(apart, busy, small)
  }
}

// Where a hole is drilled. Both the table and the template get their places here.
pub data Spot { around: Millimeters, along: Millimeters }

// `tooth` is an index into the comb.
pub fn Surface.spot(self, time: Ticks, tooth: Size) -> Spot {
  // It's the nearest micrometer, with halves rounded up, and so is within even the least error.
  spec off = result.around.units * @turn - parts_in(time) * @sizes.circumference().units
  claim -@turn < 2 * off <= @turn
  claim result.along.units == (tooth + 1) * @sizes.spacing.units

  around = @sizes.circumference().mul_div(parts_in(time), @turn, :half_up)
    else panic("a pin is within the turn")
  Spot { around, along: @sizes.along(tooth) }
}
