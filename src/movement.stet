// The drive turning the cylinder against the comb, from a full winding until it stops.
//
// Pins are met by where the cylinder is, and never by the time, so no change of speed can skip one
// or repeat it.

import ./cylinder { Cylinder, top_speed }
import ./drive { Drive, Seconds, full_pull }

// The pins `from..to` of the cylinder.
pub data Span { from: Size, to: Size }

// The pins that reached their teeth as a millisecond began, and those that let go during it.
pub data Step { touched: Span, plucked: Span }

pub type Movement {
  pub readonly barrel: read Cylinder,
  power: Drive,
  pub readonly time: Size = 0,      // milliseconds since it was started
  pub readonly plays: Size = 0,     // complete turns
  pub readonly position: Size = 0,  // how far it is into the current turn

  // How many pins have done each in this turn. Those in between are lifting their teeth.
  plucked: Size = 0,
  touched: Size = 0,
}

pub fn Movement.new(barrel: Cylinder, spring: Seconds) -> Movement {
  Movement { barrel, power: Drive(spring) }
}

// Runs for a millisecond, or returns none if the box has stopped.
pub fn Movement.step(edit self) -> Step? {
  pins = @barrel.pins
  var touched = @touched
  while touched < pins.size and pins[touched].at <= @position { touched += 1 }

  if not @power.step(load(@barrel, Span { from: @plucked, to: touched }, @position)) { return none }
  position = @position + @power.speed

  var plucked = @plucked
  while plucked < touched and @barrel.release_of(pins[plucked]) <= position { plucked += 1 }

  step = Step {
    touched: Span { from: @touched, to: touched },
    plucked: Span { from: @plucked, to: plucked },
  }

  @time += 1
  if position < @barrel.circumference {
    (@position, @touched, @plucked) = (position, touched, plucked)
  } else {
    (@position, @touched, @plucked) = (position - @barrel.circumference, 0, 0)
    @plays += 1
  }

  step
}

// A tooth is a spring too, so it pushes back in proportion to how far it has been lifted.
fn load(barrel: Cylinder, lifting: Span, position: Size) -> Size {
  var total = 0
  for pin in barrel.pins[lifting.from..lifting.to] {
    total += barrel.comb[pin.tooth].load * (position - pin.at)
  }

  total / (100 * barrel.lift * top_speed / full_pull)
}

// What one winding comes to. Its times are in milliseconds, and a play's is 0 if there's no play.
pub data Winding {
  plays: Size,
  first_play: Size,
  last_play: Size,
  time: Size,
  stopped_at: Size,  // the position in the turn that wasn't finished
}

pub fn run_down(barrel: Cylinder, spring: Seconds) -> Winding {
  var movement = Movement(barrel, spring)
  var plays = 0, first_play = 0, last_play = 0, turn_began = 0
  while movement.step() is not none {
    if movement.plays == plays { continue }
    plays = movement.plays
    last_play = movement.time - turn_began
    turn_began = movement.time
    if plays == 1 { first_play = last_play }
  }

  Winding { plays, first_play, last_play, time: movement.time, stopped_at: movement.position }
}
