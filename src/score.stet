// When each tooth is plucked and touched in one winding, cut into passages that can be played in
// any order. Times are in milliseconds.

import ./comb { max_teeth }
import ./course { is_held, is_plucked, is_silent_from, lets_go }
import ./cylinder { Cylinder }
import ./drive { Seconds, longest_run }
import ./movement { Movement, Span, Winding }
import ./ringing { Ringing, stretch }

// The time of something that hasn't happened by the end of a passage.
pub const not_yet = 1 << 50

const longest_passage = 128 * stretch

// A passage ends early once it has this many plucks, so that a dense tune takes no more memory.
const crowded = 8192

// Its times are in milliseconds since the box was started.
pub data Pluck {
  tooth: Size,
  at: Size,
  touched: Size = not_yet,  // when the next pin begins to damp it
  ended: Size = not_yet,    // when that pin plucks it, and nothing is left of this note
}

// They're in order of time, and each note has ended by its tooth's next pluck. So none is there
// twice.
pub spec fn are_in_order(plucks: [Pluck]) -> Bool {
  (every pluck in plucks {
    pluck.tooth < max_teeth and pluck.at < min(pluck.touched, min(pluck.ended, not_yet))
  })
    and every j in 0..plucks.size {
      every i in 0..j {
        plucks[i].at <= plucks[j].at
          and (plucks[i].tooth != plucks[j].tooth or plucks[i].ended <= plucks[j].at)
      }
    }
}

// Each is a pluck that the course has before `to`, and only another such pluck ends it.
pub spec fn invents_none(plucks: [Pluck], barrel: Cylinder, spring: Seconds, to: Int) -> Bool {
  every pluck in plucks {
    pluck.tooth < barrel.comb.size
      and pluck.at < to
      and is_plucked(barrel, spring, pluck.tooth, pluck.at)
      and (pluck.ended == not_yet
        or (pluck.ended < to and is_plucked(barrel, spring, pluck.tooth, pluck.ended)))
  }
}

// Each pluck that the course has before `to` is there, unless a later one replaced it before
// `from`.
pub spec fn loses_none(
  plucks: [Pluck],
  barrel: Cylinder,
  spring: Seconds,
  from: Int,
  to: Int,
) -> Bool {
  every tooth in 0..barrel.comb.size {
    every time in 0..to {
      not is_plucked(barrel, spring, tooth, time) or accounts_for(plucks, tooth, time, from)
    }
  }
}

pub spec fn accounts_for(plucks: [Pluck], tooth: Int, time: Int, from: Int) -> Bool {
  any pluck in plucks {
    pluck.tooth == tooth and (pluck.at == time or time < pluck.at < from)
  }
}

// As far as `to`, each note rings freely until a pin is against its tooth, and is damped from then.
pub spec fn damps_on_time(plucks: [Pluck], barrel: Cylinder, spring: Seconds, to: Int) -> Bool {
  every pluck in plucks {
    (pluck.touched == not_yet or is_held(barrel, spring, pluck.tooth, pluck.touched))
      and every time in pluck.at + 1..min(pluck.touched, to) {
        not is_held(barrel, spring, pluck.tooth, time)
      }
  }
}

// The plucks begin with each tooth's last one before `from`. Only the winding's last passage isn't
// a whole number of stretches.
pub type Passage {
  pub readonly from: Size,
  pub readonly to: Size,
  pub readonly plucks: List<Pluck>,
}
  claim @from < @to and are_in_order(@plucks)

pub type Score {
  pub readonly turning: Movement,
  pub readonly winding: Winding = Winding {},
  pub readonly time: Size = 0,  // where the next passage begins
  carried: List<Pluck> = [],    // each tooth's last pluck before then
  end: Size? = none,            // when the last tooth dies away, which is known once the box stops
}
  claim if @end is some(end) {
    @turning.power.is_stuck() and @turning.time <= @time <= end and @winding.is_that_of(@turning)
  } else {
    @turning.time == @time
  }

  claim are_in_order(@carried) and every pluck in @carried { pluck.ended == not_yet }
  claim invents_none(@carried, @turning.barrel, @turning.power.spring, @turning.time)
  claim loses_none(@carried, @turning.barrel, @turning.power.spring, @time, @turning.time)
  claim damps_on_time(@carried, @turning.barrel, @turning.power.spring, @turning.time + 1)

pub fn Score.new(barrel: Cylinder, spring: Seconds) -> Score {
  claim result.turning.barrel == barrel and result.turning.power.spring == spring
  claim result.time == 0

  Score { turning: Movement(barrel, spring) }
}

// Returns none once the box has stopped and the last tooth has died away.
pub fn Score.next(edit self, teeth: Ringing) -> Passage? {
  spec barrel = old @turning.barrel
  spec spring = old @turning.power.spring
  claim @turning.barrel == barrel and @turning.power.spring == spring

  // Each passage begins where the last one ended, and has exactly the plucks of that time.
  claim if result is some(passage) {
    passage.from == old @time
      and passage.to == @time
      and invents_none(passage.plucks, barrel, spring, passage.to)
      and loses_none(passage.plucks, barrel, spring, passage.from, passage.to)
  }

  // A note is damped from the moment that a pin reaches its tooth, even if the box stops there.
  claim if result is some(passage) { damps_on_time(passage.plucks, barrel, spring, passage.to) }

  // The passages come to an end, since each takes some time and the sound's end never moves.
  claim terminates
  claim if old @end is not none { @end == old @end }
  claim @end is not none or @time < longest_run(spring)

  // There's another passage for as long as there's another pluck.
  claim if result is none { @time == old @time and is_silent_from(barrel, spring, @time) }

  // By then, the plays are the turns that the box completed before it stopped for good.
  claim if result is none {
    last = course.stage(barrel, spring, @winding.time + 1)
    last.drive.speed == 0 and @winding.plays == last.plays and @winding.stopped_at == last.position
  }

  from = @time
  var ledger = Ledger(replace(edit @carried, []), @turning.barrel.comb.size)
  var to = from + longest_passage
  while @end is none and @turning.time < to {
    invariant ledger.latest.size == barrel.comb.size and from < to and @turning.time <= to
    invariant if @end is some(end) {
      @turning.power.is_stuck()
        and max(from, @turning.time) <= end
        and @winding.is_that_of(@turning)
    } else {
      from <= @turning.time
    }

    invariant invents_none(ledger.plucks, barrel, spring, @turning.time)
    invariant loses_none(ledger.plucks, barrel, spring, from, @turning.time)
    invariant damps_on_time(ledger.plucks, barrel, spring, @turning.time + 1)

    decreases longest_run(spring) - @turning.time

    @turning.run_quietly(to - 1 - @turning.time)
    now = @turning.time
    prove loses_none(ledger.plucks, barrel, spring, from, now)
    prove damps_on_time(ledger.plucks, barrel, spring, now + 1)
    stepped = @turning.step()
    @winding.follow(@turning)
    plucks = stepped else {
      @end = max(now, silent_at(ledger.plucks, teeth))
      break
    }

    ledger.record(@turning.barrel, @turning.power.spring, plucks, now)
    ledger.damp(@turning)
    if ledger.plucks.size >= crowded { to = @turning.time.round_up(stretch) }
  }

  @time = min(to, @end else to)
  @carried = ledger.ringing()
  proof carrying_loses_none(ledger.plucks, @carried, barrel, spring, from, @turning.time, @time)
  prove if @end is not none { is_silent_from(barrel, spring, @turning.time) } by {
    course.stays_silent(barrel, spring, @turning.time)
  }

  prove damps_on_time(ledger.plucks, barrel, spring, @time) by {
    if @end is not none {
      stopping_damps_no_more(ledger.plucks, barrel, spring, @turning.time, @time)
    }
  }

  if @time == from { return none }
  Passage { from, to: @time, plucks: ledger.plucks }
}

// A passage's plucks so far, and where each tooth's latest one is among them.
type Ledger { plucks: List<Pluck>, latest: List<Size?> }
  claim are_in_order(@plucks) and @latest.size <= max_teeth
  claim every tooth, found in @latest {
    if found is some(index) { index < @plucks.size and @plucks[index].tooth == tooth }
  }

  claim every index, pluck in @plucks {
    pluck.tooth < @latest.size
      and @latest[pluck.tooth] is some(last)
      and index <= last
      and (pluck.ended == not_yet) == (index == last)
  }

fn Ledger.new(take carried: List<Pluck>, teeth: Size) -> Ledger {
  proved require are_in_order(carried), teeth <= max_teeth
  proved require every pluck in carried { pluck.tooth < teeth and pluck.ended == not_yet }
  claim result.plucks == carried and result.latest.size == teeth

  var latest = List<Size?>.filled(teeth, none)
  for index, pluck in carried { latest[pluck.tooth] = index }

  Ledger { plucks: carried, latest }
}

// Adds the plucks of the millisecond that began at `now`.
fn Ledger.record(edit self, barrel: Cylinder, spring: Seconds, plucked: Span, now: Size) {
  proved require @latest.size == barrel.comb.size, invents_none(@plucks, barrel, spring, now)
  proved require damps_on_time(@plucks, barrel, spring, now + 1)
  proved require now < not_yet,
    every i, pin in barrel.pins {
      (plucked.from <= i < plucked.to) == lets_go(barrel, spring, pin, now)
    }

  claim @latest.size == old @latest.size and invents_none(@plucks, barrel, spring, now + 1)
  claim keeps(old @plucks, @plucks) and damps_on_time(@plucks, barrel, spring, now + 1)
  claim every pin in barrel.pins {
    not lets_go(barrel, spring, pin, now)
      or any pluck in @plucks { pluck.tooth == pin.tooth and pluck.at == now }
  }

  spec first = @plucks.size
  for done, pin in barrel.pins[plucked.from..plucked.to] {
    invariant @latest.size == barrel.comb.size and @plucks.size == first + done
    invariant every i in first..first + done {
      @plucks[i].at == now and @plucks[i].tooth == barrel.pins[plucked.from + i - first].tooth
    }

    // This pin lets go now.
    prove lets_go(barrel, spring, pin, now)

    // Two pins of one tooth are too far apart to let go in the same millisecond.
    prove every i in plucked.from..plucked.from + done {
      lets_go(barrel, spring, barrel.pins[i], now) and barrel.pins[i].tooth != pin.tooth
    }

    @pluck(pin.tooth, now)
  }
}

// Damps the notes whose teeth now have a pin against them.
fn Ledger.damp(edit self, turning: Movement) {
  spec barrel = turning.barrel
  spec spring = turning.power.spring

  proved require @latest.size == barrel.comb.size, not turning.power.is_stuck()
  proved require invents_none(@plucks, barrel, spring, turning.time)
  proved require damps_on_time(@plucks, barrel, spring, turning.time)
  claim @latest == old @latest and keeps(old @plucks, @plucks)
  claim invents_none(@plucks, barrel, spring, turning.time)
  claim damps_on_time(@plucks, barrel, spring, turning.time + 1)

  (lifting, now) = (turning.lifting(), turning.time)

  // A note that has ended was damped first, by the pin that ended it.
  prove every pluck in @plucks { pluck.ended == not_yet or pluck.touched < now } by {
    if pluck.ended != not_yet {
      course.is_held_to_be_plucked(barrel, spring, pluck.tooth, pluck.ended)
    }
  }

  for done, pin in turning.barrel.pins[lifting.from..lifting.to] {
    invariant every i, pluck in old @plucks {
      @plucks[i] == pluck
        or (@plucks[i] == Pluck { ..pluck, touched: now }
          and now < pluck.touched
          and is_held(barrel, spring, pluck.tooth, now))
    }

    invariant every i in lifting.from..lifting.from + done {
      every pluck in @plucks { pluck.tooth != barrel.pins[i].tooth or pluck.touched <= now }
    }

    index = @latest[pin.tooth] else continue
    @plucks[index].touched = min(@plucks[index].touched, now)
  }
}

// The same teeth are plucked at the same times, and there may be more after them.
spec fn keeps(before: [Pluck], after: [Pluck]) -> Bool {
  before.size <= after.size
    and every i, pluck in before { after[i].tooth == pluck.tooth and after[i].at == pluck.at }
}

fn Ledger.pluck(edit self, tooth: Size, now: Size) {
  proved require now < not_yet
  proved require every pluck in @plucks { pluck.at <= now - Int(pluck.tooth == tooth) }
  proved require every pluck in @plucks { pluck.ended == not_yet or pluck.ended <= now }
  claim @latest.size == old @latest.size and @plucks.size == old @plucks.size + 1
  claim @plucks[old @plucks.size] == Pluck { tooth, at: now }
  claim every i, pluck in old @plucks {
    @plucks[i] == pluck or (pluck.tooth == tooth and @plucks[i] == Pluck { ..pluck, ended: now })
  }

  if @latest[tooth] is some(index) { @plucks[index].ended = now }
  @latest[tooth] = @plucks.size
  @plucks.push(Pluck { tooth, at: now })
}

// Returns each tooth's latest pluck.
fn Ledger.ringing(self) -> List<Pluck> {
  claim are_in_order(result)
  claim every pluck in result { pluck.ended == not_yet and @plucks.has(pluck) }
  claim every pluck in @plucks {
    any last in result { last.tooth == pluck.tooth and last.at >= pluck.at }
  }

  @plucks.filter(pluck => pluck.ended == not_yet)
}

proof fn carrying_loses_none(
  plucks: [Pluck],
  carried: [Pluck],
  barrel: Cylinder,
  spring: Seconds,
  from: Int,
  to: Int,
  next_from: Int,
) {
  require loses_none(plucks, barrel, spring, from, to)
  require every last in carried { last.at < next_from }
  require every pluck in plucks {
    any last in carried { last.tooth == pluck.tooth and last.at >= pluck.at }
  }

  claim loses_none(carried, barrel, spring, next_from, to)
}

proof fn stopping_damps_no_more(
  plucks: [Pluck],
  barrel: Cylinder,
  spring: Seconds,
  time: Int,
  to: Int,
) {
  require time >= 0, course.stage(barrel, spring, time + 1).drive.speed == 0
  require damps_on_time(plucks, barrel, spring, time + 1)
  require every pluck in plucks { pluck.at < time }
  claim damps_on_time(plucks, barrel, spring, to)

  prove every later in time..to {
    course.stage(barrel, spring, later).position == course.stage(barrel, spring, time).position
  } by {
    if later > time { course.stays_stopped(barrel, spring, time + 1, later) }
  }
}

fn silent_at(plucks: [Pluck], teeth: Ringing) -> Size {
  var silent = 0
  for pluck in plucks {
    if pluck.ended != not_yet { continue }
    silent = max(silent, pluck.at + teeth.life(pluck.tooth, pluck.touched - pluck.at))
  }

  silent
}
