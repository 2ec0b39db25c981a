// When each tooth is plucked and touched in one winding, cut into passages that can be played in
// any order. Times are in milliseconds.

import ./cylinder { Cylinder }
import ./drive { Seconds }
import ./movement { Movement, Winding }
import ./ringing { Ringing, stretch }

// The time of something that hasn't happened by the end of a passage.
pub const not_yet = 1 << 50

const longest_passage = 128 * stretch

// A passage ends early once it has this many plucks, so that a dense tune takes no more memory.
const crowded = 8192

pub data Pluck {
  tooth: Size,
  at: Size,
  touched: Size = not_yet,  // when the next pin begins to damp it
  ended: Size = not_yet,    // when that pin plucks it, and nothing is left of this note
}

// The plucks are in order, and begin with each tooth's last one before `from`. Only the winding's
// last passage isn't a whole number of stretches.
pub data Passage { from: Size, to: Size, plucks: List<Pluck> }

pub type Score {
  turning: Movement,
  pub readonly winding: Winding = Winding {},
  time: Size = 0,             // where the next passage begins
  carried: List<Pluck> = [],  // each tooth's last pluck before then
  end: Size? = none,          // when the last tooth dies away, which is known once the box stops
}

pub fn Score.new(barrel: Cylinder, spring: Seconds) -> Score {
  Score { turning: Movement(barrel, spring) }
}

// Returns none once the box has stopped and the last tooth has died away.
pub fn Score.next(edit self, teeth: Ringing) -> Passage? {
  from = @time
  var plucks = replace(edit @carried, []), to = from + longest_passage
  var latest = List<Size?>.filled(@turning.barrel.comb.size, none)
  for index, pluck in plucks { latest[pluck.tooth] = index }

  while @end is none and @turning.time < to {
    @turning.run_quietly(to - 1 - @turning.time)
    now = @turning.time
    stepped = @turning.step()
    @winding.follow(@turning)
    step = stepped else {
      @end = max(now, silent_at(plucks, teeth))
      break
    }

    pins = @turning.barrel.pins
    for pin in pins[step.touched.from..step.touched.to] {
      if latest[pin.tooth] is some(index) { plucks[index].touched = now }
    }

    for pin in pins[step.plucked.from..step.plucked.to] {
      if latest[pin.tooth] is some(index) { plucks[index].ended = now }
      latest[pin.tooth] = plucks.size
      plucks.push(Pluck { tooth: pin.tooth, at: now })
    }

    if plucks.size >= crowded { to = @turning.time.round_up(stretch) }
  }

  @time = min(to, @end else to)
  @carried = plucks.filter(pluck => pluck.ended == not_yet)
  if @time == from { return none }
  Passage { from, to: @time, plucks }
}

fn silent_at(plucks: [Pluck], teeth: Ringing) -> Size {
  var silent = 0
  for pluck in plucks {
    if pluck.ended != not_yet { continue }
    silent = max(silent, pluck.at + teeth.life(pluck.tooth, pluck.touched - pluck.at))
  }

  silent
}
