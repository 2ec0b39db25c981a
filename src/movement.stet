// The drive turning the cylinder against the comb, from a full winding until it stops.
//
// Pins are met by where the cylinder is, and never by the time, so no change of speed can skip one
// or repeat it.

import ./course { Stage, is_held, is_plucked, lets_go, push, stage, total_push }
import ./cylinder { Cylinder, Pin, top_speed }
import ./divisor { Divisor }
import ./drive { Drive, Ramp, Seconds, full_pull, longest_run }

// The pins `from..to` of the cylinder.
pub data Span { from: Size, to: Size }

// How often a pin has sounded since the box was started, and the time at which it last did.
spec data Heard { times: Int, last: Int }

pub type Movement {
  pub readonly barrel: Cylinder,
  pub readonly power: Drive,
  load_scale: Divisor,              // turns the teeth's push into a force
  pub readonly time: Size = 0,      // milliseconds since it was started
  pub readonly plays: Size = 0,     // complete turns
  pub readonly position: Size = 0,  // how many nanoseconds it is into the current turn

  // How many pins have done each in this turn. Those in between are lifting their teeth.
  plucked: Size = 0,
  touched: Size,

  heard: ProofOnly<List<Heard>>,  // for each pin
}
  claim @plucked <= @touched <= @barrel.pins.size and @heard.size == @barrel.pins.size
  claim @load_scale.number == push_per_force(@barrel)

  // It's on the winding's course. The step in which it stalls isn't counted in its time.
  claim Stage { drive: @power.progress(), plays: @plays, position: @position }
    == stage(@barrel, @power.spring, @time + Int(@power.is_stuck()))
  claim @time < longest_run(@power.spring)

  // The plays are the complete turns in the distance that the spring has driven the cylinder.
  claim @position < @barrel.period
  claim @power.unwound == @plays * @barrel.period + @position

  // Each pin has sounded once for each complete turn, and once more if it's past the comb in this
  // one.
  claim every i, pin in @barrel.pins {
    @heard[i].times == @plays + Int(pin.at + @barrel.lift * top_speed <= @position)
  }

  claim every i, pin in @barrel.pins {
    (i < @plucked) == (pin.at + @barrel.lift * top_speed <= @position)
      and (i < @touched) == (pin.at <= @position)
  }

  // Since a pin sounded, the cylinder hasn't gone further than it could at top speed. It has a
  // nanosecond to spare, which covers the rounding across the seam.
  claim every i, pin in @barrel.pins {
    if @heard[i].times > 0 {
      since = @position
        + (if i < @plucked { 0 } else { @barrel.period })
        - (pin.at + @barrel.lift * top_speed)
      since + 1 < (@time - @heard[i].last + 1) * top_speed
    }
  }

pub fn Movement.new(take barrel: Cylinder, spring: Seconds) -> Movement {
  claim result.barrel == barrel and result.power.spring == spring and result.time == 0
  claim result.plays == 0 and every pin in result.heard { pin.times == 0 }

  spec unheard = barrel.pins.map(_ => Heard { times: 0, last: 0 })
  load_scale = Divisor(push_per_force(barrel))
  touched = count_reached(barrel, 0, 0)
  Movement { barrel, power: Drive(spring), load_scale, touched, heard: proof_only(unheard) }
}

// Returns how many pins have reached the comb at this position, given that the first `known` have.
fn count_reached(barrel: Cylinder, known: Size, position: Size) -> Size {
  proved require known <= barrel.pins.size, every i in 0..known { barrel.pins[i].at <= position }
  claim known <= result <= barrel.pins.size
  claim every i, pin in barrel.pins { (i < result) == (pin.at <= position) }

  var reached = known
  while reached < barrel.pins.size and barrel.pins[reached].at <= position { reached += 1 }
  reached
}

// Returns the pins that are against their teeth, whether or not the box has stopped.
pub fn Movement.lifting(self) -> Span {
  claim result.from <= result.to <= @barrel.pins.size
  claim every i, pin in @barrel.pins {
    (result.from <= i < result.to) == (pin.at <= @position < pin.at + @barrel.lift * top_speed)
  }

  // While a pin touches a tooth, its recovery time has passed since any pin last plucked it.
  claim every j in result.from..result.to {
    tooth = @barrel.pins[j].tooth
    every i, pin in @barrel.pins {
      if pin.tooth == tooth and @heard[i].times > 0 {
        @time - @heard[i].last >= @barrel.comb[tooth].recovery
      }
    }
  }

  Span { from: @plucked, to: @touched }
}

// Runs for a millisecond, and returns the pins that let go, or none if the box has stopped.
pub fn Movement.step(edit self) -> Span? {
  // `heard` records exactly the plucks that are returned.
  claim identical(@barrel, old @barrel) and @time == old @time + Int(result is not none)
  claim every i in 0..@heard.size {
    if result is some(plucks) and plucks.from <= i < plucks.to {
      @heard[i].times == (old @heard)[i].times + 1 and @heard[i].last == @time
    } else {
      @heard[i] == (old @heard)[i]
    }
  }

  // They're exactly the plucks that the course has in this millisecond.
  claim @power.spring == old @power.spring and (result is none) == @power.is_stuck()
  claim if result is some(plucks) {
    every i, pin in @barrel.pins {
      (plucks.from <= i < plucks.to) == lets_go(@barrel, @power.spring, pin, old @time)
    }
  }

  claim if result is some(plucks) { plucks.from <= plucks.to <= @barrel.pins.size }

  pins = @barrel.pins
  proof only_lifting_pins_push(@barrel, @lifting(), @position)
  pushed = load(@barrel, @lifting(), @position)
  if not @power.step(pushed) { return none }
  position = @position + @power.speed

  var plucked = @plucked
  while plucked < @touched and @barrel.release_of(pins[plucked]) <= position {
    invariant every i in 0..plucked { pins[i].at + @barrel.lift * top_speed <= position }

    plucked += 1
  }

  plucks = Span { from: @plucked, to: plucked }
  @time += 1
  @heard = proof_only(
    range_list(0, pins.size).map(i => {
      if @plucked <= i < plucked {
        Heard { times: @heard[i].times + 1, last: @time }
      } else {
        @heard[i]
      }
    })
  )

  if position < @barrel.period {
    (@position, @plucked) = (position, plucked)
  } else {
    (@position, @touched, @plucked) = (position - @barrel.period, 0, 0)
    @plays += 1
  }

  @touched = count_reached(@barrel, @touched, @position)
  plucks
}

// Runs for up to `max_steps` milliseconds, much faster than `step` does. It stops before any step
// in which a pin would reach its tooth or let go, the turn would end, or the box would stall.
pub fn Movement.run_quietly(edit self, max_steps: Size) {
  claim identical(@barrel, old @barrel) and identical(@heard, old @heard) and @plays == old @plays
  claim @touched == old @touched and @plucked == old @plucked
  claim old @time <= @time <= old @time + max_steps and @power.spring == old @power.spring

  // The course has no pluck in the time that it passes over.
  claim every time in old @time..@time {
    every pin in @barrel.pins { not lets_go(@barrel, @power.spring, pin, time) }
  }

  // The same teeth are held throughout.
  claim every time in old @time..@time + 1 {
    every tooth in 0..@barrel.comb.size {
      is_held(@barrel, @power.spring, tooth, time)
        == is_held(@barrel, @power.spring, tooth, old @time)
    }
  }

  pins = @barrel.pins
  var limit = @barrel.period
  if @touched < pins.size { limit = min(limit, pins[@touched].at) }
  if @plucked < pins.size { limit = min(limit, @barrel.release_of(pins[@plucked])) }
  if limit - @position <= @power.speed { return }

  lifting = Ramp {
    total: total_load(@barrel, Span { from: @plucked, to: @touched }, @position),
    slope: pins[@plucked..@touched].sum(pin => @barrel.comb[pin.tooth].load),
    scale: @load_scale,
  }

  before = @power.unwound
  spec start = @power.progress()
  steps = @power.run(lifting, max_steps, min(limit - @position, max_steps * top_speed + 1))
  prove every position in @position..limit {
    total_push(@barrel, position) == lifting.total + lifting.slope * (position - @position)
  } by {
    only_lifting_pins_push(@barrel, Span { from: @plucked, to: @touched }, position)
    push_grows_evenly(@barrel, pins[@plucked..@touched], @position, position)
  }

  prove every n in 0..steps + 1 {
    passed = lifting.climbed(start, @power.spring, n)
    steps == 0
      or stage(@barrel, @power.spring, @time + n)
        == Stage { drive: passed, plays: @plays, position: @position + passed.unwound - before }
  } by {
    // The load was the teeth's all the way, so each step was the course's.
    if steps > 0 {
      ramp_keeps_course(@barrel, @power.spring, @time, lifting, limit, n)
    }
  }

  @time += steps
  @position += @power.unwound - before
}

// Climbing a ramp follows the course, for as long as the ramp's load is the teeth's.
proof fn ramp_keeps_course(
  barrel: Cylinder,
  spring: Seconds,
  time: Int,
  ramp: Ramp,
  limit: Int,
  steps: Int,
) {
  spec from = stage(barrel, spring, time)

  require time >= 0, steps >= 0, from.position < limit <= barrel.period
  require ramp.scale.number == push_per_force(barrel)
  require every position in from.position..limit {
    total_push(barrel, position) == ramp.total + ramp.slope * (position - from.position)
  }

  require every n in 1..steps + 1 {
    0 < ramp.climbed(from.drive, spring, n).unwound - from.drive.unwound < limit - from.position
  }

  spec drive_now = ramp.climbed(from.drive, spring, steps)
  spec position_now = from.position + drive_now.unwound - from.drive.unwound
  claim stage(barrel, spring, time + steps)
    == Stage { drive: drive_now, plays: from.plays, position: position_now }

  if steps > 0 {
    ramp_keeps_course(barrel, spring, time, ramp, limit, steps - 1)
    before = ramp.climbed(from.drive, spring, steps - 1)
    moved = before.unwound - from.drive.unwound
    prove total_push(barrel, from.position + moved) == ramp.total + ramp.slope * moved
    prove stage(barrel, spring, time + steps).drive == drive_now
  }
}

// A push is a tooth's load, as a percentage, times the nanoseconds of its lift that have passed. So
// a load of 100 at the end of its lift takes a full spring's pull. Returns the push that makes one
// of the drive's units of force.
fn push_per_force(barrel: Cylinder) -> Int {
  full_push = 100 * barrel.lift * top_speed
  full_push / full_pull
}

fn load(barrel: Cylinder, lifting: Span, position: Size) -> Size {
  total_load(barrel, lifting, position) / push_per_force(barrel)
}

// A tooth is a spring too, so it pushes back in proportion to how far it has been lifted.
fn total_load(barrel: Cylinder, lifting: Span, position: Size) -> Size {
  claim result == lifted_push(barrel, barrel.pins[lifting.from..lifting.to], position)

  var total = 0
  for done, pin in barrel.pins[lifting.from..lifting.to] {
    invariant total == lifted_push(barrel, barrel.pins[lifting.from..lifting.to][..done], position)

    total += barrel.comb[pin.tooth].load * (position - pin.at)
  }

  total
}

spec fn load_of(barrel: Cylinder, pin: Pin) -> Int { barrel.comb.get(pin.tooth)?.load else 0 }

spec fn lifted_push(barrel: Cylinder, pins: [Pin], position: Int) -> Int {
  pins.sum(pin => load_of(barrel, pin) * (position - pin.at))
}

proof fn only_lifting_pins_push(barrel: Cylinder, lifting: Span, position: Int) {
  require lifting.from <= lifting.to <= barrel.pins.size
  require every i, pin in barrel.pins {
    (lifting.from <= i < lifting.to) == (pin.at <= position < pin.at + barrel.lift * top_speed)
  }

  claim total_push(barrel, position)
    == lifted_push(barrel, barrel.pins[lifting.from..lifting.to], position)

  sum_same(
    barrel.pins[lifting.from..lifting.to],
    pin => push(barrel, pin, position),
    pin => load_of(barrel, pin) * (position - pin.at),
  )
}

proof fn push_grows_evenly(barrel: Cylinder, pins: [Pin], from: Int, to: Int) {
  claim lifted_push(barrel, pins, to)
    == lifted_push(barrel, pins, from) + pins.sum(pin => load_of(barrel, pin)) * (to - from)

  if pins.size > 0 { push_grows_evenly(barrel, pins[..pins.size - 1], from, to) }
}

// Returns whether each tooth is plucked in a winding. The box may stop before it gets to some.
pub fn teeth_heard(barrel: Cylinder, spring: Seconds) -> List<Bool> {
  claim terminates
  claim result.size == barrel.comb.size
  claim every tooth, is_heard in result {
    is_heard == any time in 0..longest_run(spring) { is_plucked(barrel, spring, tooth, time) }
  }

  var unheard = Set.of(barrel.pins.map(pin => pin.tooth)), movement = Movement(barrel, spring)
  var heard = List.filled(barrel.comb.size, false)
  while not unheard.is_empty() {
    invariant every pin in barrel.pins { heard[pin.tooth] or unheard.has(pin.tooth) }
    invariant every tooth, is_heard in heard {
      is_heard == any time in 0..movement.time { is_plucked(barrel, spring, tooth, time) }
    }

    decreases longest_run(spring) - movement.time

    spec (now, before) = (movement.time, heard)
    plucks = movement.step() else {
      proof course.stays_silent(barrel, spring, now)
      break
    }

    for done, pin in barrel.pins[plucks.from..plucks.to] {
      invariant every tooth, is_heard in heard {
        is_heard
          == (before[tooth]
            or any i in plucks.from..plucks.from + done { barrel.pins[i].tooth == tooth })
      }

      if not heard[pin.tooth] { _ = unheard.swap_remove(pin.tooth) }
      heard[pin.tooth] = true
    }

    movement.run_quietly(10_000)
  }

  heard
}

// What one winding comes to. Its times are in milliseconds, and a play's is 0 if there's no play.
pub data Winding {
  plays: Size = 0,
  first_play: Size = 0,
  last_play: Size = 0,
  turn_began: Size = 0,
  time: Size = 0,
  stopped_at: Size = 0,  // the position, in nanoseconds, in the turn that wasn't finished
}

pub spec fn Winding.is_that_of(self, movement: Movement) -> Bool {
  @plays == movement.plays and @stopped_at == movement.position and @time == movement.time
}

// Brings it up to date. It has to be called whenever a turn ends, and when the box has stopped.
pub fn Winding.follow(edit self, movement: Movement) {
  claim @is_that_of(movement)

  (@time, @stopped_at) = (movement.time, movement.position)
  if movement.plays == @plays { return }
  (@plays, @last_play, @turn_began) = (movement.plays, @time - @turn_began, @time)
  if @plays == 1 { @first_play = @last_play }
}
