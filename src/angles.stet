// The pins' angles, rounded as they'll be drilled.
//
// Rounding can move two pins of one tooth closer together, so the chart takes more decimal places
// when it has to. An angle is a whole number of steps, of which `turn` make 360 degrees.

import ./cylinder { Cylinder, Pin, top_speed }
import ./turn { rounding_keeps_time, rounds_down }

const usual_places = 4

// A step is `1 / per_degree` of a degree.
pub type Precision { pub readonly places: Size, pub readonly per_degree: Int }
  claim @places >= usual_places and @per_degree == pow10(@places)

pub spec fn nearest_step(at: Int, period: Int, turn: Int) -> Int {
  if period <= 0 { 0 } else { (2 * at * turn + period) / (2 * period) }
}

// Whether the angles are rounded from the pins' exact places, and not from their nanoseconds. They
// have to be on divisions, and where the nanoseconds have already cut into a tooth's time.
fn uses_places(barrel: Cylinder) -> Bool {
  barrel.turn.divisions is not none or barrel.is_rounded_short
}

pub spec fn step_of(barrel: Cylinder, pin: Pin, turn: Int) -> Int {
  if not uses_places(barrel) {
    nearest_step(pin.at, barrel.period, turn)
  } else {
    nearest_step(pin.place, barrel.turn.length, turn)
  }
}

// With its holes drilled at the rounded angles, every tooth has its lift and its recovery time
// between any two of its pins, even at top speed and from one turn to the next.
//
// That's to the nanosecond, as the pins' own places are. It can't be exact, since no decimals could
// space seven pins evenly.
pub spec fn leaves_time(barrel: Cylinder, turn: Int) -> Bool {
  every i, a in barrel.pins {
    every j, b in barrel.pins {
      if a.tooth == b.tooth {
        apart = step_of(barrel, b, turn) + (if i < j { 0 } else { turn }) - step_of(barrel, a, turn)
        needed = (barrel.lift + barrel.comb[a.tooth].recovery) * top_speed
        apart * barrel.period > (needed - 1) * turn
      }
    }
  }
}

// Returns the fewest places, from the usual number up, that leave every tooth its time.
pub fn Precision.for_pins(barrel: Cylinder) -> Precision {
  claim leaves_time(barrel, 360 * result.per_degree)

  var places: Size = usual_places, per_degree = 10_000
  while 360 * per_degree < 2 * barrel.period {
    if check_gaps(barrel, 360 * per_degree) { return Precision { places, per_degree } }
    (places, per_degree) = (places + 1, per_degree * 10)
  }

  // Rounding takes less than a step off a gap, which is harmless once a step is half a nanosecond
  // or less.
  prove leaves_time(barrel, 360 * per_degree) by { fine_steps_leave_time(barrel, 360 * per_degree) }
  Precision { places, per_degree }
}

pub fn angle_of(barrel: Cylinder, pin: Pin, turn: Int) -> Int {
  require pin.at < barrel.period, pin.place < barrel.turn.length, turn > 0
  claim result == step_of(barrel, pin, turn) and 0 <= result <= turn

  (at, whole) = if not uses_places(barrel) {
    (pin.at, barrel.period)
  } else {
    (pin.place, barrel.turn.length)
  }

  turn.mul_div(at, whole, :half_up) else panic("a pin is within the turn")
}

// The least and the greatest of a tooth's angles so far.
data Spread { low: Int, high: Int }

fn check_gaps(barrel: Cylinder, turn: Int) -> Bool {
  require turn > 0
  claim if result { leaves_time(barrel, turn) }

  var spreads = List<Spread?>.filled(barrel.comb.size, none)
  for index, pin in barrel.pins {
    invariant every i in 0..index {
      spreads[barrel.pins[i].tooth] is some(spread)
        and spread.low <= angle_at(barrel, turn, i) <= spread.high
    }

    invariant every j in 0..index {
      every i in 0..j { are_spaced(barrel, turn, i, j) }
    }

    angle = angle_of(barrel, pin, turn)
    spread = spreads[pin.tooth] else {
      spreads[pin.tooth] = Spread { low: angle, high: angle }
      continue
    }

    apart = min(angle - spread.high, spread.low + turn - angle)
    needed = (barrel.lift + barrel.comb[pin.tooth].recovery) * top_speed
    if i128(apart) * barrel.period <= i128(needed - 1) * turn { return false }
    prove every i in 0..index { are_spaced(barrel, turn, i, index) } by {
      scaling_keeps_order(apart, angle - angle_at(barrel, turn, i), barrel.period)
      scaling_keeps_order(apart, angle_at(barrel, turn, i) + turn - angle, barrel.period)
    }

    spreads[pin.tooth] = Spread { low: min(spread.low, angle), high: max(spread.high, angle) }
  }

  // A whole turn is no shorter for being rounded, so a pin still leaves time for itself.
  prove every pin in barrel.pins {
    needed = (barrel.lift + barrel.comb[pin.tooth].recovery) * top_speed
    turn * barrel.period > (needed - 1) * turn
  }

  true
}

spec fn angle_at(barrel: Cylinder, turn: Int, index: Int) -> Int {
  if barrel.pins.get(index) is some(pin) { step_of(barrel, pin, turn) } else { 0 }
}

// Pin `i` and the later pin `j` leave each other time, going either way around.
spec fn are_spaced(barrel: Cylinder, turn: Int, i: Int, j: Int) -> Bool {
  if 0 <= i < j < barrel.pins.size and barrel.pins[i].tooth == barrel.pins[j].tooth {
    needed = (barrel.lift + barrel.comb[barrel.pins[i].tooth].recovery) * top_speed
    apart = angle_at(barrel, turn, j) - angle_at(barrel, turn, i)
    apart * barrel.period > (needed - 1) * turn
      and (turn - apart) * barrel.period > (needed - 1) * turn
  } else {
    true
  }
}

proof fn fine_steps_leave_time(barrel: Cylinder, turn: Int) {
  require turn >= 2 * barrel.period
  claim leaves_time(barrel, turn)

  if uses_places(barrel) {
    prove every j in 0..barrel.pins.size {
      every i in 0..j { are_spaced(barrel, turn, i, j) }
    } by {
      places_stay_spaced(barrel, turn, i, j)
    }

    prove every pin in barrel.pins {
      needed = (barrel.lift + barrel.comb[pin.tooth].recovery) * top_speed
      turn * barrel.period > (needed - 1) * turn
    }
  }
}

proof fn places_stay_spaced(barrel: Cylinder, turn: Int, i: Int, j: Int) {
  require turn >= 2 * barrel.period, uses_places(barrel)
  require 0 <= i < j < barrel.pins.size
  claim are_spaced(barrel, turn, i, j)

  spec (a, b, length) = (barrel.pins[i], barrel.pins[j], barrel.turn.length)
  if a.tooth == b.tooth {
    spec ms = barrel.lift + barrel.comb[a.tooth].recovery
    spec (parts, steps) =
      (ms * barrel.turn.per_ms, step_of(barrel, b, turn) - step_of(barrel, a, turn))
    prove b.place - a.place >= parts and a.place + length - b.place >= parts
    step_is_nearest(b.place, length, turn)
    rounds_down(barrel.turn, length)

    // Each of the two roundings costs under half a nanosecond.
    share_rounds(ms, barrel.turn.per_ms, length, barrel.period)
    steps_leave_time(steps, turn, parts, length, ms * top_speed, barrel.period)
    steps_leave_time(turn - steps, turn, parts, length, ms * top_speed, barrel.period)
  }
}

proof fn step_is_nearest(at: Int, whole: Int, turn: Int) {
  require at >= 0, whole > 0, turn > 0
  claim -whole < 2 * (nearest_step(at, whole, turn) * whole - at * turn) <= whole
}

// The turn was rounded down by under a nanosecond, so a gap of at most half of it loses under half
// of one.
proof fn share_rounds(ms: Int, per_ms: Int, length: Int, period: Int) {
  require ms > 0, per_ms > 0, 2 * ms * per_ms <= length
  require length * top_speed < (period + 1) * per_ms
  claim 2 * ms * per_ms * period > (2 * ms * top_speed - 1) * length
}

// Rounding the angles takes under a step, which is at most the other half.
proof fn steps_leave_time(
  steps: Int,
  turn: Int,
  parts: Int,
  length: Int,
  needed: Int,
  period: Int,
) {
  require length > 0, turn >= 2 * period > 0, (steps + 1) * length > parts * turn
  require 2 * parts * period > (2 * needed - 1) * length
  claim steps * period > (needed - 1) * turn
}
