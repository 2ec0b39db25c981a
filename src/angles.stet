// The pins' angles, rounded as they'll be drilled.
//
// Rounding can move two pins of one tooth closer together, so the chart takes more decimals when it
// has to. An angle is a whole number of steps, and a step is one in the last of those decimals.

import ./cylinder { Cylinder, Pin, top_speed }
import ./turn { rounding_keeps_time, rounds_down }

const usual_decimals = 4

// What the angles are rounded from: each pin's `at`, or its exact `place`.
pub type Basis = nanoseconds | parts

// How the angles of one table are rounded.
pub type Precision {
  pub readonly basis: Basis,
  pub readonly decimals: Size,
  pub readonly per_degree: Int,  // the steps in a degree
  pub readonly per_turn: Int,    // and in a turn
}
  claim @decimals >= usual_decimals and @per_degree == pow10(@decimals)
  claim @per_turn == 360 * @per_degree

// Each tooth has its time from its last pin round to its first, even in whole nanoseconds.
spec fn clears_seam(barrel: Cylinder) -> Bool {
  every i, a in barrel.pins {
    every j, b in barrel.pins {
      if j <= i and a.tooth == b.tooth {
        b.at + barrel.period - a.at >= (barrel.lift + barrel.comb[a.tooth].recovery) * top_speed
      }
    }
  }
}

// The exact places would serve for every cylinder, but would change tables that makers already
// have. An angle of exactly half a step rounds up from its place, and can round down from its
// nanoseconds: at tempo 90, 1.40625 degrees is 1.4063 from one and 1.4062 from the other.
//
// So nanoseconds are kept wherever they'll do. They won't on divisions, where an angle has to be
// its division's, or where they've already cut into a tooth's time, which more decimals can't give
// back.
fn basis_for(barrel: Cylinder) -> Basis {
  claim (result == :nanoseconds) == (barrel.turn.divisions is none and clears_seam(barrel))

  if barrel.turn.divisions is not none { return :parts }
  var firsts = List.filled(barrel.comb.size, barrel.period)
  for done, pin in barrel.pins {
    invariant every i in 0..done { firsts[barrel.pins[i].tooth] <= barrel.pins[i].at }
    invariant every tooth, first in firsts {
      first == barrel.period
        or any i in 0..done { barrel.pins[i].tooth == tooth and barrel.pins[i].at == first }
    }

    firsts[pin.tooth] = min(firsts[pin.tooth], pin.at)
    needed = (barrel.lift + barrel.comb[pin.tooth].recovery) * top_speed
    if firsts[pin.tooth] + barrel.period - pin.at < needed { return :parts }
  }

  :nanoseconds
}

// `offset` and `whole` may be in either unit.
pub spec fn nearest_step(offset: Int, whole: Int, per_turn: Int) -> Int {
  if whole <= 0 { 0 } else { (2 * offset * per_turn + whole) / (2 * whole) }
}

pub spec fn step_of(barrel: Cylinder, pin: Pin, precision: Precision) -> Int {
  match precision.basis {
    :nanoseconds => nearest_step(pin.at, barrel.period, precision.per_turn)
    :parts => nearest_step(pin.place, barrel.turn.length, precision.per_turn)
  }
}

// With its holes drilled at the rounded angles, every tooth has its lift and its recovery time
// between any two of its pins, even at top speed and from one turn to the next.
//
// That's to the nanosecond, as the box is played. It can't be exact, since no decimals could space
// seven pins evenly.
pub spec fn leaves_time(barrel: Cylinder, precision: Precision) -> Bool {
  every i, a in barrel.pins {
    every j, b in barrel.pins {
      if a.tooth == b.tooth {
        next_step = step_of(barrel, b, precision) + (if i < j { 0 } else { precision.per_turn })
        apart = next_step - step_of(barrel, a, precision)
        needed = (barrel.lift + barrel.comb[a.tooth].recovery) * top_speed
        apart * barrel.period > (needed - 1) * precision.per_turn
      }
    }
  }
}

// Returns the fewest decimals, from the usual number up, that leave every tooth its time.
pub fn Precision.for_pins(barrel: Cylinder) -> Precision {
  claim leaves_time(barrel, result)
  claim if barrel.turn.divisions is not none { result.basis == :parts }

  basis = basis_for(barrel)
  var decimals: Size = usual_decimals, per_degree = 10_000
  loop {
    precision = Precision { basis, decimals, per_degree, per_turn: 360 * per_degree }

    // Rounding takes less than a step off a gap, which is harmless once a step is half a nanosecond
    // or less.
    if precision.per_turn >= 2 * barrel.period {
      proof fine_steps_leave_time(barrel, precision)
      return precision
    }

    if check_gaps(barrel, precision) { return precision }
    (decimals, per_degree) = (decimals + 1, per_degree * 10)
  }
}

pub fn angle_of(barrel: Cylinder, pin: Pin, precision: Precision) -> Int {
  require pin.at < barrel.period, pin.place < barrel.turn.length
  claim result == step_of(barrel, pin, precision) and 0 <= result <= precision.per_turn

  match precision.basis {
    :nanoseconds => round_to_step(pin.at, barrel.period, precision.per_turn)
    :parts => round_to_step(pin.place, barrel.turn.length, precision.per_turn)
  }
}

fn round_to_step(offset: Int, whole: Int, per_turn: Int) -> Int {
  proved require 0 <= offset < whole, per_turn > 0
  claim result == nearest_step(offset, whole, per_turn) and 0 <= result <= per_turn

  per_turn.mul_div(offset, whole, :half_up) else panic("a pin is within the turn")
}

// The least and the greatest of a tooth's angles so far.
data Spread { low: Int, high: Int }

fn check_gaps(barrel: Cylinder, precision: Precision) -> Bool {
  claim if result { leaves_time(barrel, precision) }

  var spreads = List<Spread?>.filled(barrel.comb.size, none)
  for index, pin in barrel.pins {
    invariant every i in 0..index {
      spreads[barrel.pins[i].tooth] is some(spread)
        and spread.low <= angle_at(barrel, precision, i) <= spread.high
    }

    invariant every j in 0..index {
      every i in 0..j { are_spaced(barrel, precision, i, j) }
    }

    angle = angle_of(barrel, pin, precision)
    spread = spreads[pin.tooth] else {
      spreads[pin.tooth] = Spread { low: angle, high: angle }
      continue
    }

    apart = min(angle - spread.high, spread.low + precision.per_turn - angle)
    needed = (barrel.lift + barrel.comb[pin.tooth].recovery) * top_speed
    if i128(apart) * barrel.period <= i128(needed - 1) * precision.per_turn { return false }
    prove every i in 0..index { are_spaced(barrel, precision, i, index) } by {
      scaling_keeps_order(apart, angle - angle_at(barrel, precision, i), barrel.period)
      scaling_keeps_order(
        apart,
        angle_at(barrel, precision, i) + precision.per_turn - angle,
        barrel.period,
      )
    }

    spreads[pin.tooth] = Spread { low: min(spread.low, angle), high: max(spread.high, angle) }
  }

  // A whole turn is no shorter for being rounded, so a pin still leaves time for itself.
  prove every pin in barrel.pins {
    needed = (barrel.lift + barrel.comb[pin.tooth].recovery) * top_speed
    precision.per_turn * barrel.period > (needed - 1) * precision.per_turn
  }

  true
}

spec fn angle_at(barrel: Cylinder, precision: Precision, index: Int) -> Int {
  if barrel.pins.get(index) is some(pin) { step_of(barrel, pin, precision) } else { 0 }
}

// Pin `i` and the later pin `j` leave each other time, going either way around.
spec fn are_spaced(barrel: Cylinder, precision: Precision, i: Int, j: Int) -> Bool {
  if 0 <= i < j < barrel.pins.size and barrel.pins[i].tooth == barrel.pins[j].tooth {
    needed = (barrel.lift + barrel.comb[barrel.pins[i].tooth].recovery) * top_speed
    apart = angle_at(barrel, precision, j) - angle_at(barrel, precision, i)
    apart * barrel.period > (needed - 1) * precision.per_turn
      and (precision.per_turn - apart) * barrel.period > (needed - 1) * precision.per_turn
  } else {
    true
  }
}

proof fn fine_steps_leave_time(barrel: Cylinder, precision: Precision) {
  require precision.per_turn >= 2 * barrel.period, precision.basis == :parts or clears_seam(barrel)
  claim leaves_time(barrel, precision)

  if precision.basis == :parts {
    prove every j in 0..barrel.pins.size {
      every i in 0..j { are_spaced(barrel, precision, i, j) }
    } by {
      places_stay_spaced(barrel, precision, i, j)
    }

    prove every pin in barrel.pins {
      needed = (barrel.lift + barrel.comb[pin.tooth].recovery) * top_speed
      precision.per_turn * barrel.period > (needed - 1) * precision.per_turn
    }
  }
}

proof fn places_stay_spaced(barrel: Cylinder, precision: Precision, i: Int, j: Int) {
  require precision.per_turn >= 2 * barrel.period, precision.basis == :parts
  require 0 <= i < j < barrel.pins.size
  claim are_spaced(barrel, precision, i, j)

  spec (a, b) = (barrel.pins[i], barrel.pins[j])
  spec (length, per_turn) = (barrel.turn.length, precision.per_turn)
  if a.tooth == b.tooth {
    spec ms = barrel.lift + barrel.comb[a.tooth].recovery
    spec (parts, steps) =
      (ms * barrel.turn.per_ms, step_of(barrel, b, precision) - step_of(barrel, a, precision))
    prove b.place - a.place >= parts and a.place + length - b.place >= parts
    step_is_nearest(b.place, length, per_turn)

    // Each of the two roundings costs under half a nanosecond.
    share_rounds(ms, barrel.turn.per_ms, length, barrel.period)
    steps_leave_time(steps, per_turn, parts, length, ms * top_speed, barrel.period)
    steps_leave_time(per_turn - steps, per_turn, parts, length, ms * top_speed, barrel.period)
  }
}

proof fn step_is_nearest(offset: Int, whole: Int, per_turn: Int) {
  require offset >= 0, whole > 0, per_turn > 0
  claim -whole < 2 * (nearest_step(offset, whole, per_turn) * whole - offset * per_turn) <= whole
}

// The turn was rounded down by under a nanosecond, so a gap of at most half of it loses under half
// of one.
proof fn share_rounds(ms: Int, per_ms: Int, length: Int, period: Int) {
  require ms > 0, per_ms > 0, 2 * ms * per_ms <= length
  require length * top_speed < (period + 1) * per_ms
  claim 2 * ms * per_ms * period > (2 * ms * top_speed - 1) * length
}

// Rounding the angles takes under a step, which is at most the other half.
proof fn steps_leave_time(
  steps: Int,
  per_turn: Int,
  parts: Int,
  length: Int,
  needed: Int,
  period: Int,
) {
  require length > 0, per_turn >= 2 * period > 0, (steps + 1) * length > parts * per_turn
  require 2 * parts * period > (2 * needed - 1) * length
  claim steps * period > (needed - 1) * per_turn
}
