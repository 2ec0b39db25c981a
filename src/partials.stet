// What some plucks sound like, for the claims. None of this is built.
//
// It has no stretches, lists of states or levels: a sample is just the sum of every mode of every
// pluck, each stepped from when it was plucked.

import ./comb { max_teeth }
import ./ringing { Mode, Point, Ringing, block_size, headroom_bits, pluck_level }
import ./score { Pluck, are_in_order }

// One mode of one pluck. A tooth has several modes, so the note that it plays is a few of these.
pub spec data Partial { mode: Int, pluck: Pluck }

pub spec fn silence() -> Point {
  claim result.size_squared() == 0

  Point { re: 0, im: 0 }
}

// It rings freely until a pin touches its tooth, and is damped until that pin plucks it.
pub spec fn Partial.state(self, teeth: Ringing, time: Int) -> Point {
  mode = teeth.modes.get(@mode) else return silence()
  if time < @pluck.at or time >= @pluck.ended { return silence() }
  if time < @pluck.touched { return mode.state(teeth.motions, time - @pluck.at) }
  mode.state(teeth.motions, @pluck.touched - @pluck.at)
    .after(teeth.motions[mode.damped].turn, time - @pluck.touched)
}

pub spec fn Partial.tone(self, teeth: Ringing, time: Int, tap: Int) -> Int {
  opaque

  claim @state(teeth, time).is_audible() or result == 0

  mode = teeth.modes.get(@mode) else return 0
  motion = if time < @pluck.touched { mode.free } else { mode.damped }
  teeth.motions[motion].tone(@state(teeth, time).heard(), tap)
}

pub spec fn partials_of(teeth: Ringing, pluck: Pluck) -> [Partial] {
  modes = teeth.modes_of_tooth.get(pluck.tooth) else return []
  modes.map(mode => Partial { mode, pluck })
}

pub spec fn chord(teeth: Ringing, partials: [Partial], time: Int, tap: Int) -> Int {
  partials.sum(partial => partial.tone(teeth, time, tap))
}

// One of the samples in the millisecond that begins at `time`.
pub spec fn sample_of(teeth: Ringing, plucks: [Pluck], time: Int, tap: Int) -> Int {
  plucks.sum(pluck => chord(teeth, partials_of(teeth, pluck), time, tap))
}

pub proof fn only_fades(teeth: Ringing, partial: Partial, time: Int, later: Int) {
  require partial.pluck.at <= time <= later, partial.pluck.at < partial.pluck.touched
  claim partial.state(teeth, later).size_squared() <= partial.state(teeth, time).size_squared()

  if teeth.modes.get(partial.mode) is some(mode) {
    (at, touched) = (partial.pluck.at, partial.pluck.touched)
    (free, damped) = (teeth.motions[mode.free].turn, teeth.motions[mode.damped].turn)
    ringing.never_grows(
      mode.plucked.point(),
      free,
      min(time, touched) - at,
      min(later, touched) - at,
    )
    ringing.never_grows(
      mode.state(teeth.motions, touched - at),
      damped,
      max(time - touched, 0),
      max(later - touched, 0),
    )
  }
}

// The most that one tooth adds to a sample.
const tooth_level = pluck_level + 3 * 48

// Even the largest comb's samples fit in an i32, since a tooth only rings from one pluck at a time.
pub proof fn samples_fit(teeth: Ringing, plucks: [Pluck], time: Int, tap: Int) {
  require are_in_order(plucks), 0 <= tap < block_size
  claim -(1 << 31) < sample_of(teeth, plucks, time, tap) < 1 << 31

  plucks_are_bounded(teeth, plucks, time, tap)
  ringing_now = plucks.filter(pluck => pluck.at <= time < pluck.ended)
  pigeonhole_in_range(ringing_now, pluck => pluck.tooth, 0, max_teeth)
}

proof fn plucks_are_bounded(teeth: Ringing, plucks: [Pluck], time: Int, tap: Int) {
  require 0 <= tap < block_size, every pluck in plucks { pluck.at < pluck.touched }

  spec limit = tooth_level * plucks.count(pluck => pluck.at <= time < pluck.ended)
  claim -limit <= sample_of(teeth, plucks, time, tap) <= limit

  if plucks.last() is some(last) {
    plucks_are_bounded(teeth, plucks[..plucks.size - 1], time, tap)
    pluck_is_bounded(teeth, last, time, tap)
  }
}

proof fn pluck_is_bounded(teeth: Ringing, pluck: Pluck, time: Int, tap: Int) {
  require 0 <= tap < block_size, pluck.at < pluck.touched

  spec limit = if pluck.at <= time < pluck.ended { tooth_level } else { 0 }
  claim -limit <= chord(teeth, partials_of(teeth, pluck), time, tap) <= limit

  partials = partials_of(teeth, pluck)
  if pluck.at <= time < pluck.ended {
    if partials.size > 0 { partial_is_bounded(teeth, partials[0], time, tap) }
    if partials.size > 1 { partial_is_bounded(teeth, partials[1], time, tap) }
    if partials.size > 2 { partial_is_bounded(teeth, partials[2], time, tap) }
  } else {
    prove every partial in partials { partial.tone(teeth, time, tap) == 0 }
  }
}

proof fn partial_is_bounded(teeth: Ringing, partial: Partial, time: Int, tap: Int) {
  require 0 <= tap < block_size, 0 <= partial.mode < teeth.modes.size
  require partial.pluck.at <= time < partial.pluck.ended, partial.pluck.at < partial.pluck.touched

  spec mode = teeth.modes[partial.mode]
  spec level = (mode.plucked.re >> headroom_bits) + 48
  claim -level <= partial.tone(teeth, time, tap) <= level

  only_fades(teeth, partial, partial.pluck.at, time)
  ringing.heard_is_within(partial.state(teeth, time), mode.plucked.point(), level)
  motion = if time < partial.pluck.touched { mode.free } else { mode.damped }
  ringing.sample_is_bounded(teeth.motions[motion], partial.state(teeth, time).heard(), level, tap)
}
