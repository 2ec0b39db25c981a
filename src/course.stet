// The course of one winding, as the claims describe it. None of this is built.
//
// It's a function of the cylinder, the spring and the time alone. Each playing of the box is proved
// to follow it, whatever size of step it takes, so they all agree with each other.

import ./cylinder { Cylinder, Pin, top_speed }
import ./drive { Progress, Seconds, full_pull, longest_run }

// `position` is how far the cylinder is into the turn after `plays` complete ones.
pub spec data Stage { drive: Progress, plays: Int, position: Int }

// Where the box is after this many milliseconds.
pub spec fn stage(barrel: Cylinder, spring: Seconds, time: Int) -> Stage {
  claim result.drive.is_running_down(spring, max(time, 0))
  claim 0 <= result.position < barrel.period and 0 <= result.drive.speed <= top_speed

  if time <= 0 {
    return Stage { drive: Progress { speed: 0, unwound: 0 }, plays: 0, position: 0 }
  }

  before = stage(barrel, spring, time - 1)

  // A tooth with a load of 100% takes a full spring's pull at the end of its lift.
  load = total_push(barrel, before.position) / (100 * barrel.lift * top_speed / full_pull)
  proof drive.keeps_running_down(before.drive, spring, time - 1, load)
  driven = before.drive.advanced(spring, load)
  position = before.position + driven.speed
  if position < barrel.period {
    Stage { drive: driven, plays: before.plays, position }
  } else {
    Stage { drive: driven, plays: before.plays + 1, position: position - barrel.period }
  }
}

pub spec fn total_push(barrel: Cylinder, position: Int) -> Int {
  claim result >= 0 and (position > 0 or result == 0)

  barrel.pins.sum(pin => push(barrel, pin, position))
}

// A tooth pushes back on the pin that's lifting it, by its load times how far it has been lifted.
pub spec fn push(barrel: Cylinder, pin: Pin, position: Int) -> Int {
  claim result >= 0 and (position > 0 or result == 0)

  is_lifting = pin.at <= position < pin.at + barrel.lift * top_speed
  if is_lifting and pin.tooth < barrel.comb.size {
    barrel.comb[pin.tooth].load * (position - pin.at)
  } else {
    0
  }
}

// Whether the pin lets go of its tooth in the millisecond that begins at `time`.
pub spec fn lets_go(barrel: Cylinder, spring: Seconds, pin: Pin, time: Int) -> Bool {
  position = stage(barrel, spring, time).position
  moved = stage(barrel, spring, time + 1).drive.speed
  time >= 0 and position < pin.at + barrel.lift * top_speed <= position + moved
}

pub spec fn is_plucked(barrel: Cylinder, spring: Seconds, tooth: Int, time: Int) -> Bool {
  any pin in barrel.pins { pin.tooth == tooth and lets_go(barrel, spring, pin, time) }
}

// Whether a pin is against the tooth as the millisecond `time` begins.
pub spec fn is_held(barrel: Cylinder, spring: Seconds, tooth: Int, time: Int) -> Bool {
  position = stage(barrel, spring, time).position
  any pin in barrel.pins {
    pin.tooth == tooth and pin.at <= position < pin.at + barrel.lift * top_speed
  }
}

pub spec fn is_silent_from(barrel: Cylinder, spring: Seconds, time: Int) -> Bool {
  every later: Int {
    every pin in barrel.pins { later < time or not lets_go(barrel, spring, pin, later) }
  }
}

// No pin both reaches its tooth and lets it go within one millisecond.
pub proof fn is_held_to_be_plucked(barrel: Cylinder, spring: Seconds, tooth: Int, time: Int) {
  require is_plucked(barrel, spring, tooth, time)
  claim is_held(barrel, spring, tooth, time)
}

// Once the box has stopped, it stays where it is.
pub proof fn stays_stopped(barrel: Cylinder, spring: Seconds, time: Int, later: Int) {
  require 0 < time <= later, stage(barrel, spring, time).drive.speed == 0
  claim stage(barrel, spring, later) == stage(barrel, spring, time)

  if later > time { stays_stopped(barrel, spring, time, later - 1) }
}

// Every box stops, whatever its tune and comb.
pub proof fn always_stops(barrel: Cylinder, spring: Seconds, time: Int) {
  require time >= longest_run(spring)
  claim stage(barrel, spring, time).drive.speed == 0
}

// By any time, a pin has let go once for each complete turn, and once more if it's past the comb.
pub proof fn sounds_once_a_turn(barrel: Cylinder, spring: Seconds, pin: Pin, time: Int) {
  require time >= 0, barrel.pins.has(pin)

  spec now = stage(barrel, spring, time)
  claim range_list(0, time).count(earlier => lets_go(barrel, spring, pin, earlier))
    == now.plays + Int(pin.at + barrel.lift * top_speed <= now.position)

  if time > 0 { sounds_once_a_turn(barrel, spring, pin, time - 1) }
}

// Nothing is plucked once the box has stopped.
pub proof fn stays_silent(barrel: Cylinder, spring: Seconds, time: Int) {
  require time >= 0, stage(barrel, spring, time + 1).drive.speed == 0
  claim is_silent_from(barrel, spring, time)

  prove every later: Int {
    every pin in barrel.pins { later < time or not lets_go(barrel, spring, pin, later) }
  } by {
    if later >= time { stays_stopped(barrel, spring, time + 1, later + 1) }
  }
}
