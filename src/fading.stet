// How a mode's state fades, in exact numbers, for the claims. None of this is built.
part of ringing

// A state, a pair or an entry of a table.
pub spec data Point { re: Int, im: Int }

pub spec fn State.point(self) -> Point { Point { re: @re, im: @im } }

pub spec fn Point.size_squared(self) -> Int {
  opaque

  claim result >= 0

  @re * @re + @im * @im
}

pub spec fn Point.is_audible(self) -> Bool { @size_squared() >= audible * audible }

pub spec fn Point.turned(self, turn: State) -> Point {
  opaque

  Point {
    re: (@re * turn.re - @im * turn.im) >> state_bits,
    im: (@re * turn.im + @im * turn.re) >> state_bits,
  }
}

// The state this many milliseconds later. Once it can't be heard, it isn't stepped again.
pub spec fn Point.after(self, turn: State, time: Int) -> Point {
  if time <= 0 { return self }
  before = @after(turn, time - 1)
  if before.is_audible() { before.turned(turn) } else { before }
}

pub spec fn State.fades(self) -> Bool { @point().size_squared() <= slowest_fade * slowest_fade }

// An audible state always shrinks, in spite of the rounding.
pub proof fn shrinks(state: Point, turn: State) {
  require state.is_audible(), turn.fades()
  claim state.turned(turn).size_squared() < state.size_squared()

  (re, im) = (state.re * turn.re - state.im * turn.im, state.re * turn.im + state.im * turn.re)
  mul_monotonic(turn.point().size_squared(), slowest_fade * slowest_fade, state.size_squared())
  rounding_adds_little(re, re >> state_bits)
  rounding_adds_little(im, im >> state_bits)
}

// (x - e)^2 is at most (1 + 1/n) x^2 + (1 + n) e^2, here with n = 2^14.
proof fn rounding_adds_little(exact: Int, rounded: Int) {
  require 0 <= exact - rounded * (1 << 30) < 1 << 30
  claim rounded * rounded * (1 << 74) <= 16_385 * (exact * exact + (1 << 74))
}

pub proof fn never_grows(state: Point, turn: State, time: Int, later: Int) {
  require turn.fades(), time <= later
  claim state.after(turn, later).size_squared() <= state.after(turn, time).size_squared()
  decreases later - time

  if time < later {
    never_grows(state, turn, time, later - 1)
    if state.after(turn, later - 1).is_audible() { shrinks(state.after(turn, later - 1), turn) }
  }
}

pub proof fn goes_on_from(state: Point, turn: State, time: Int, more: Int) {
  require time >= 0, more >= 0
  claim state.after(turn, time).after(turn, more) == state.after(turn, time + more)

  if more > 0 { goes_on_from(state, turn, time, more - 1) }
}

// The upper bits of a state that can be heard, or else zeros.
pub spec fn Point.heard(self) -> Point {
  opaque

  claim @is_audible() or result == Point { re: 0, im: 0 }

  if not @is_audible() { return Point { re: 0, im: 0 } }
  Point { re: @re >> (state_bits - table_bits), im: @im >> (state_bits - table_bits) }
}

pub spec fn point_of(pair: Pair) -> Point { Point { re: pair[0], im: pair[1] } }

// A mode's state at this age, if no pin has touched it.
pub spec fn Mode.state(self, motions: [Motion], age: Int) -> Point {
  if age < 0 or @free >= motions.size { return Point { re: 0, im: 0 } }
  @plucked.point().after(motions[@free].turn, age)
}

spec fn Mode.has_life(self, motions: [Motion]) -> Bool {
  @free < motions.size
    and @damped < motions.size
    and @life > 0
    and 0 <= @plucked.re <= 1 << state_bits
    and @plucked.im == 0
    and @state(motions, @life - 1).is_audible()
    and not @state(motions, @life).is_audible()
}

spec fn Mode.has_checkpoints(self, motions: [Motion], checkpoints: [State]) -> Bool {
  @first_checkpoint + (@life - 1) / stretch < checkpoints.size
    and every i in @first_checkpoint..@first_checkpoint + (@life - 1) / stretch + 1 {
      checkpoints[i].point() == @state(motions, (i - @first_checkpoint) * stretch)
    }
}

spec fn Mode.has_pairs(self, motions: [Motion], pairs: [Pair]) -> Bool {
  if @listed_at is some(first) {
    stretch <= first
      and first + @life + stretch <= pairs.size
      and every i in first - stretch..first + @life + stretch {
        point_of(pairs[i]) == @state(motions, i - first).heard()
      }
  } else {
    true
  }
}

// A mode can be heard for exactly its life.
pub proof fn is_heard_for_life(teeth: Ringing, index: Int, age: Int) {
  require 0 <= index < teeth.modes.size

  spec mode = teeth.modes[index]
  claim mode.state(teeth.motions, age).is_audible() == (0 <= age < mode.life)

  turn = teeth.motions[mode.free].turn
  if age < mode.life { never_grows(mode.plucked.point(), turn, age, mode.life - 1) }
}

spec fn lists_checkpoints(
  plucked: State,
  turn: State,
  life: Int,
  before: [State],
  after: [State],
) -> Bool {
  before.is_prefix_of(after)
    and after.size == before.size + (life + stretch - 1) / stretch
    and every i in before.size..after.size {
      after[i].point() == plucked.point().after(turn, (i - before.size) * stretch)
    }
}

spec fn lists_pairs(
  plucked: State,
  turn: State,
  count: Int,
  before: [Pair],
  after: [Pair],
) -> Bool {
  before.is_prefix_of(after)
    and after.size == before.size + count
    and every i in before.size..after.size {
      point_of(after[i]) == plucked.point().after(turn, i - before.size).heard()
    }
}

// `level` is what `State.level` gives for a state at least this large.
pub spec fn Point.is_under(self, level: Int) -> Bool {
  opaque

  size = (level - 47) << headroom_bits
  size > 0 and @size_squared() < size * size
}

spec fn are_levels(levels: [u32], checkpoints: [State]) -> Bool {
  levels.size == checkpoints.size and every i, state in checkpoints {
    state.point().is_under(levels[i])
      and (state.point().size_squared() > 1 << 60 or levels[i] <= pluck_level + 48)
  }
}
