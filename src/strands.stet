// One mode of one pluck, as the mixer follows it from stretch to stretch.
part of mixer

data Moving { time: Size, state: State }

// It rings freely from `plucked`, and is damped from `touched` to `until`.
type Strand {
  mode: u32,
  plucked: Size,
  touched: Size,  // This is `until` if it dies away first.
  until: Size,

  // These are all that most stretches need, so they're kept at hand.
  level: u32 = 0,  // a limit on its samples in this stretch
  first_level: u32,
  motion: u32,
  sketch_error: u32,
  pairs_offset: Int,   // Adding a time to this gives the place of its state in the ringing's pairs,
  listed_before: Int,  // for a stretch that starts before this.

  // How far its damped states had been stepped, before and after the last time that it was played.
  began: Moving? = none,
  reached: Moving? = none,
}

// Its numbers are this partial's, for the stretch that begins at `start`.
spec fn Strand.plays(self, teeth: Ringing, partial: Partial, start: Int) -> Bool {
  mode = teeth.modes.get(partial.mode) else return false
  (dies, touched) = (partial.pluck.at + mode.life, min(partial.pluck.touched, partial.pluck.ended))
  @mode == partial.mode
    and @plucked == partial.pluck.at
    and @plucked < min(touched, start + stretch)
    and @touched == min(touched, dies)
    and @touched <= @until <= partial.pluck.ended
    and (touched < dies or @until == dies)
    and not partial.state(teeth, @until).is_audible()
    and @first_level == mode.first_checkpoint
    and @motion == mode.free
    and @sketch_error == mode.sketch_error
    and @pairs_offset == (mode.listed_at else 0) - @plucked
    and (@listed_before <= 0 or mode.listed_at is not none)
    and (@listed_before <= max(touched - stretch + 1, 0) or touched >= dies)
    and @listed_before <= dies
    and (if @began is some(moving) {
      moving.time <= max(start, @touched) and @has_passed(teeth, moving)
    } else {
      true
    })
    and if @reached is some(moving) { @has_passed(teeth, moving) } else { true }
}

spec fn Strand.has_passed(self, teeth: Ringing, moving: Moving) -> Bool {
  moving.time >= @touched and moving.state.point() == @damped_state(teeth, moving.time)
}

spec fn Strand.damped_state(self, teeth: Ringing, time: Int) -> Point {
  mode = teeth.modes.get(@mode) else return silence()
  mode.state(teeth.motions, @touched - @plucked)
    .after(teeth.motions[mode.damped].turn, time - @touched)
}

// The partial stays within `level` for the whole of the stretch that begins at `start`.
spec fn keeps_level(teeth: Ringing, partial: Partial, start: Int, level: Int) -> Bool {
  opaque

  level <= group_level
    and every time in start..start + stretch { partial.state(teeth, time).heard().is_within(level) }
}

fn Strand.new(pluck: Pluck, index: Size, teeth: Ringing) -> Strand {
  proved require pluck.at < min(pluck.touched, pluck.ended)
  claim result.plays(teeth, Partial { mode: index, pluck }, pluck.at - stretch + 1)

  mode = teeth.modes[index]
  (dies, touched) = (pluck.at + mode.life, min(pluck.touched, pluck.ended))
  listed_before = if touched < dies { touched - stretch + 1 } else { dies }
  Strand {
    mode: u32(index),
    plucked: pluck.at,
    touched: min(touched, dies),
    until: if touched < dies { pluck.ended } else { dies },
    first_level: u32(mode.first_checkpoint),
    motion: mode.free,
    sketch_error: u32(mode.sketch_error),
    pairs_offset: (mode.listed_at else 0) - pluck.at,
    listed_before: if mode.listed_at is none { 0 } else { listed_before },
  }
}

// Returns a limit on its samples from `start` on.
inline fn Strand.level_at(self, teeth: Ringing, partial: ProofOnly<Partial>, start: Size) -> u32 {
  proved require @plays(teeth, partial, start)
  claim keeps_level(teeth, partial, start, result)

  age = max(min(start, @touched - 1) - @plucked, 0)
  proof checkpoint_limits(teeth, partial, start, age / stretch)
  teeth.levels[@first_level + age / stretch]
}

proof fn checkpoint_limits(teeth: Ringing, partial: Partial, start: Int, stretches: Int) {
  require 0 <= partial.mode < teeth.modes.size

  spec mode = teeth.modes[partial.mode]
  spec since = partial.pluck.at + stretches * stretch

  require 0 <= stretches * stretch < mode.life, since <= max(start, partial.pluck.at)
  require since < min(partial.pluck.touched, partial.pluck.ended)

  claim mode.first_checkpoint + stretches < teeth.levels.size
    and keeps_level(teeth, partial, start, teeth.levels[mode.first_checkpoint + stretches])

  index = mode.first_checkpoint + stretches
  partials.only_fades(teeth, partial, partial.pluck.at, since)
  prove every time in start..start + stretch {
    partial.state(teeth, time).heard().is_within(teeth.levels[index])
  } by {
    if time >= since { partials.only_fades(teeth, partial, since, time) }
    ringing.heard_is_within(
      partial.state(teeth, time),
      partial.state(teeth, since),
      teeth.levels[index],
    )
  }
}

// A state for each block of a stretch.
type Pairs = [Pair; stretch]

// They're the partial's states from `from` to `to`, and at rest in the rest of the stretch.
spec fn are_part(
  pairs: Pairs?,
  teeth: Ringing,
  partial: Partial,
  start: Int,
  from: Int,
  to: Int,
) -> Bool {
  every block in 0..stretch {
    pair = if pairs is some(listed) { point_of(listed[block]) } else { silence() }
    pair
      == if from <= start + block < to {
        partial.state(teeth, start + block).heard()
      } else {
        silence()
      }
  }
}

// Returns the part of the stretch before it's touched, if there is one.
fn Strand.free_part(self, teeth: Ringing, partial: ProofOnly<Partial>, start: Size) -> Pairs? {
  proved require @plays(teeth, partial, start)
  claim are_part(result, teeth, partial, start, start, @touched)

  (from, to) = (max(start, @plucked), min(start + stretch, @touched))
  if from >= to { return none }
  mode = teeth.modes[@mode]
  var pairs = [at_rest; stretch]
  if mode.listed_at is some(listed) {
    pairs[from - start..to - start].copy_from(
      teeth.pairs[listed + from - @plucked..listed + to - @plucked]
    )
  } else {
    turn = teeth.motions[mode.free].turn
    _ = step(teeth.state_at(mode, from - @plucked), turn, edit pairs[from - start..to - start])
    prove every time in from..to {
      point_of(pairs[time - start]) == mode.state(teeth.motions, time - @plucked).heard()
    } by {
      ringing.goes_on_from(mode.plucked.point(), turn, from - @plucked, time - from)
    }
  }

  pairs
}

// Returns the rest of the stretch, if it can still be heard then.
fn Strand.damped_part(
  edit self,
  teeth: Ringing,
  partial: ProofOnly<Partial>,
  start: Size,
) -> Pairs? {
  proved require @plays(teeth, partial, start), start < partial.pluck.ended
  claim @plays(teeth, partial, start) and @level == old @level and @touched == old @touched
  claim are_part(result, teeth, partial, start, @touched, start + stretch)

  end = min(start + stretch, @until)
  proof is_silent_after(teeth, partial, @until, start + stretch)
  if @touched >= end { return none }
  mode = teeth.modes[@mode]
  turn = teeth.motions[mode.damped].turn
  if @reached is some(reached) and reached.time <= start { @began = reached }
  var moving = @began
    else Moving { time: @touched, state: teeth.state_at(mode, @touched - @plucked) }
  while moving.time < start and moving.state.is_audible() {
    invariant moving.time <= max(start, @touched) and @has_passed(teeth, moving)

    moving = Moving { time: moving.time + 1, state: moving.state.turned(turn) }
  }

  if not moving.state.is_audible() {
    proof is_silent_after(teeth, partial, moving.time, start + stretch)
    @until = moving.time
    return none
  }

  @began = moving
  var pairs = [at_rest; stretch]
  reached = step(moving.state, turn, edit pairs[moving.time - start..end - start])
  prove every time in moving.time..end + 1 {
    moving.state.point().after(turn, time - moving.time) == @damped_state(teeth, time)
  }

  prove every block in moving.time - start..end - start {
    point_of(pairs[block]) == partial.state(teeth, start + block).heard()
  }

  @reached = Moving { time: end, state: reached }
  pairs
}

proof fn is_silent_after(teeth: Ringing, partial: Partial, from: Int, to: Int) {
  require partial.pluck.at <= from, partial.pluck.at < partial.pluck.touched
  require not partial.state(teeth, from).is_audible()
  claim every time in from..to { not partial.state(teeth, time).is_audible() }
}

// Fills `pairs` with the states from this one on, for as long as they're audible, and returns the
// next.
fn step(first: State, turn: State, edit pairs: [Pair]) -> State {
  proved require every pair in pairs { pair == at_rest }
  claim result.point() == first.point().after(turn, pairs.size)
  claim every age, pair in pairs { point_of(pair) == first.point().after(turn, age).heard() }

  var state = first
  for age in 0..pairs.size {
    invariant state.point() == first.point().after(turn, age)

    if not state.is_audible() {
      prove every later in age..pairs.size + 1 { first.point().after(turn, later) == state.point() }
      break
    }

    pairs[age] = state.pair()
    state = state.turned(turn)
  }

  state
}
