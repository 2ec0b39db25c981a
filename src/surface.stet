// The surface of a real cylinder, with one turn of a tune laid around it. Places on it are counted
// in the turn's parts.

import ./comb { Tooth }
import ./sizes { Millimeters, Sizes }
import ./turn { Turn }
import ./units { Parts }

pub data Surface { sizes: Sizes, turn: Turn }

// Whether two pins of a tooth may be this many parts apart. Lengths are multiplied by the turn, to
// keep them whole.
pub spec fn Surface.is_enough(self, apart: Int, tooth: Tooth) -> Bool {
  around = @sizes.circumference().units
  left = apart * around - 2 * @sizes.error.units * @turn.length
  left >= (@sizes.hole.units + @sizes.wall.units) * @turn.length
    and left >= (@turn.lift + tooth.recovery) * @turn.per_ms * around
}

// Returns the fewest parts that may lie between two pins of a tooth.
pub fn Surface.gap(self, tooth: Tooth) -> Parts {
  claim every apart: Int { (apart >= result) == @is_enough(apart, tooth) }
  claim result > (@turn.lift + tooth.recovery) * @turn.per_ms
  claim never panics

  for_wall = @parts_for(sizes.least_spacing(@sizes.hole, @sizes.wall, @sizes.error))
  max(for_wall, @turn.busy(tooth) + @parts_for(@sizes.error * 2))
}

// Returns the fewest parts that cover this much of the surface.
fn Surface.parts_for(self, length: Millimeters) -> Int {
  @turn.length.mul_div(length.units, @sizes.circumference().units, :ceiling)
    else panic("no gap is as long as two turns")
}

pub proof fn enough_grows(narrow: Surface, wide: Surface, apart: Int, tooth: Tooth) {
  require narrow.sizes.diameter <= wide.sizes.diameter, narrow.turn == wide.turn
  require wide.sizes == Sizes { ..narrow.sizes, diameter: wide.sizes.diameter }
  claim if narrow.is_enough(apart, tooth) { wide.is_enough(apart, tooth) }

  spec (small, large) = (narrow.sizes.circumference().units, wide.sizes.circumference().units)
  spec busy = (narrow.turn.lift + tooth.recovery) * narrow.turn.per_ms
  if narrow.is_enough(apart, tooth) {
    prove 0 < small <= large
    scaling_keeps_order(apart, busy, small)
  }
}

// Where a hole is drilled. Both the table and the template get their places here.
pub data Spot { around: Millimeters, along: Millimeters }

// `tooth` is an index into the comb.
pub fn Surface.spot(self, place: Parts, tooth: Size) -> Spot {
  // It's the nearest micrometer, with halves rounded up, and so is within even the least error.
  spec off = result.around.units * @turn.length - place * @sizes.circumference().units
  claim -@turn.length < 2 * off <= @turn.length
  claim result.along.units == (tooth + 1) * @sizes.spacing.units

  around = @sizes.circumference().mul_div(place, @turn.length, :half_up)
    else panic("a pin is within the turn")
  Spot { around, along: @sizes.along(tooth) }
}
