// The drive turning the cylinder against the comb, from a full winding until it stops.
//
// Pins are met by where the cylinder is, and never by the time, so no change of speed can skip one
// or repeat it.

import ./cylinder { Cylinder, top_speed }
import ./divisor { Divisor }
import ./drive { Drive, Ramp, Seconds, full_pull }

// The pins `from..to` of the cylinder.
pub data Span { from: Size, to: Size }

// The pins that reached their teeth as a millisecond began, and those that let go during it.
pub data Step { touched: Span, plucked: Span }

// How often a pin has sounded since the box was started, and the time at which it last did.
spec data Heard { times: Int, last: Int }

pub type Movement {
  pub readonly barrel: Cylinder,
  power: Drive,
  load_scale: Divisor,
  pub readonly time: Size = 0,      // milliseconds since it was started
  pub readonly plays: Size = 0,     // complete turns
  pub readonly position: Size = 0,  // how far it is into the current turn

  // How many pins have done each in this turn. Those in between are lifting their teeth.
  plucked: Size = 0,
  touched: Size = 0,

  heard: ProofOnly<List<Heard>>,  // for each pin
}
  claim @plucked <= @touched <= @barrel.pins.size and @heard.size == @barrel.pins.size

  // The plays are the complete turns in the distance that the spring has driven the cylinder.
  claim @position < @barrel.circumference
  claim @power.unwound == @plays * @barrel.circumference + @position

  // Each pin has sounded once for each complete turn, and once more if it's past the comb in this
  // one.
  claim every i, pin in @barrel.pins {
    @heard[i].times == @plays + Int(pin.at + @barrel.lift * top_speed <= @position)
  }

  claim every i, pin in @barrel.pins {
    (i < @plucked) == (pin.at + @barrel.lift * top_speed <= @position)
      and (i >= @touched or pin.at <= @position)
  }

  // Since a pin sounded, the cylinder hasn't gone further than it could at top speed.
  claim every i, pin in @barrel.pins {
    if @heard[i].times > 0 {
      since = @position
        + (if i < @plucked { 0 } else { @barrel.circumference })
        - (pin.at + @barrel.lift * top_speed)
      since < (@time - @heard[i].last + 1) * top_speed
    }
  }

pub fn Movement.new(take barrel: Cylinder, spring: Seconds) -> Movement {
  claim result.plays == 0 and every pin in result.heard { pin.times == 0 }

  spec unheard = barrel.pins.map(_ => Heard { times: 0, last: 0 })
  load_scale = Divisor(100 * barrel.lift * top_speed / full_pull)
  Movement { barrel, power: Drive(spring), load_scale, heard: proof_only(unheard) }
}

// Runs for a millisecond, or returns none if the box has stopped.
pub fn Movement.step(edit self) -> Step? {
  // `heard` records exactly the plucks that are returned.
  claim identical(@barrel, old @barrel) and @time == old @time + Int(result is not none)
  claim every i in 0..@heard.size {
    if result is some(step) and step.plucked.from <= i < step.plucked.to {
      @heard[i].times == (old @heard)[i].times + 1 and @heard[i].last == @time
    } else {
      @heard[i] == (old @heard)[i]
    }
  }

  // A pin is returned as touching before it's returned as plucking, and no pin is left out.
  claim if result is some(step) {
    step.touched.from == old @touched
      and step.plucked.to <= step.touched.to <= @barrel.pins.size
      and (@touched == step.touched.to or (@touched == 0 and step.touched.to == @barrel.pins.size))
  }

  // When a pin touches a tooth, its recovery time has passed since any pin last plucked it.
  claim if result is some(step) {
    every j in step.touched.from..step.touched.to {
      tooth = @barrel.pins[j].tooth
      every i, pin in @barrel.pins {
        if pin.tooth == tooth and (old @heard)[i].times > 0 {
          old @time - (old @heard)[i].last >= @barrel.comb[tooth].recovery
        }
      }
    }
  }

  pins = @barrel.pins
  var touched = @touched
  while touched < pins.size and pins[touched].at <= @position {
    invariant @touched <= touched <= pins.size and every i in 0..touched { pins[i].at <= @position }

    touched += 1
  }

  if not @power.step(load(@barrel, Span { from: @plucked, to: touched }, @position)) { return none }
  position = @position + @power.speed

  var plucked = @plucked
  while plucked < touched and @barrel.release_of(pins[plucked]) <= position {
    invariant every i in 0..plucked { pins[i].at + @barrel.lift * top_speed <= position }

    plucked += 1
  }

  step = Step {
    touched: Span { from: @touched, to: touched },
    plucked: Span { from: @plucked, to: plucked },
  }

  @time += 1
  @heard = proof_only(
    range_list(0, pins.size).map(i => {
      if @plucked <= i < plucked {
        Heard { times: @heard[i].times + 1, last: @time }
      } else {
        @heard[i]
      }
    })
  )

  if position < @barrel.circumference {
    (@position, @touched, @plucked) = (position, touched, plucked)
  } else {
    (@position, @touched, @plucked) = (position - @barrel.circumference, 0, 0)
    @plays += 1
  }

  step
}

// Runs for up to `max_steps` milliseconds, much faster than `step` does. It stops before any step
// in which a pin would reach its tooth or let go, the turn would end, or the box would stall.
pub fn Movement.run_quietly(edit self, max_steps: Size) {
  claim identical(@barrel, old @barrel) and identical(@heard, old @heard) and @plays == old @plays
  claim @touched == old @touched and @plucked == old @plucked
  claim old @time <= @time <= old @time + max_steps

  pins = @barrel.pins
  var limit = @barrel.circumference
  if @touched < pins.size { limit = min(limit, pins[@touched].at) }
  if @plucked < pins.size { limit = min(limit, @barrel.release_of(pins[@plucked])) }
  if limit - @position <= @power.speed { return }

  lifting = Ramp {
    total: total_load(@barrel, Span { from: @plucked, to: @touched }, @position),
    slope: pins[@plucked..@touched].sum(pin => @barrel.comb[pin.tooth].load),
    scale: @load_scale,
  }

  before = @power.unwound
  steps = @power.run(lifting, max_steps, min(limit - @position, max_steps * top_speed + 1))
  @time += steps
  @position += @power.unwound - before
}

fn load(barrel: Cylinder, lifting: Span, position: Size) -> Size {
  total_load(barrel, lifting, position) / (100 * barrel.lift * top_speed / full_pull)
}

// A tooth is a spring too, so it pushes back in proportion to how far it has been lifted.
fn total_load(barrel: Cylinder, lifting: Span, position: Size) -> Size {
  var total = 0
  for pin in barrel.pins[lifting.from..lifting.to] {
    total += barrel.comb[pin.tooth].load * (position - pin.at)
  }

  total
}

// Returns whether each tooth is plucked in a winding. The box may stop before it gets to some.
pub fn teeth_heard(barrel: Cylinder, spring: Seconds) -> List<Bool> {
  var unheard = Set.of(barrel.pins.map(pin => pin.tooth)), movement = Movement(barrel, spring)
  var heard = List.filled(barrel.comb.size, false)
  while not unheard.is_empty() and movement.step() is some(step) {
    for pin in barrel.pins[step.plucked.from..step.plucked.to] {
      if not heard[pin.tooth] { _ = unheard.swap_remove(pin.tooth) }
      heard[pin.tooth] = true
    }

    movement.run_quietly(10_000)
  }

  heard
}

// What one winding comes to. Its times are in milliseconds, and a play's is 0 if there's no play.
pub data Winding {
  plays: Size = 0,
  first_play: Size = 0,
  last_play: Size = 0,
  turn_began: Size = 0,
  time: Size = 0,
  stopped_at: Size = 0,  // the position in the turn that wasn't finished
}

// Brings it up to date. It has to be called whenever a turn ends, and when the box has stopped.
pub fn Winding.follow(edit self, movement: Movement) {
  (@time, @stopped_at) = (movement.time, movement.position)
  if movement.plays == @plays { return }
  (@plays, @last_play, @turn_began) = (movement.plays, @time - @turn_began, @time)
  if @plays == 1 { @first_play = @last_play }
}
