// How a mode's state fades, in exact numbers, for the claims. None of this is built.
part of ringing

// A state, a pair or an entry of a table.
pub spec data Point { re: Int, im: Int }

pub spec fn State.point(self) -> Point { Point { re: @re, im: @im } }

pub spec fn Point.size_squared(self) -> Int {
  opaque

  claim result >= 0

  @re * @re + @im * @im
}

pub spec fn Point.is_audible(self) -> Bool { @size_squared() >= audible * audible }

pub spec fn Point.turned(self, turn: State) -> Point {
  opaque

  Point {
    re: (@re * turn.re - @im * turn.im) >> state_bits,
    im: (@re * turn.im + @im * turn.re) >> state_bits,
  }
}

// The state this many milliseconds later. Once it can't be heard, it isn't stepped again.
pub spec fn Point.after(self, turn: State, time: Int) -> Point {
  if time <= 0 { return self }
  before = @after(turn, time - 1)
  if before.is_audible() { before.turned(turn) } else { before }
}

pub spec fn State.fades(self) -> Bool { @point().size_squared() <= slowest_fade * slowest_fade }

// An audible state always shrinks, in spite of the rounding.
pub proof fn shrinks(state: Point, turn: State) {
  require state.is_audible(), turn.fades()
  claim state.turned(turn).size_squared() < state.size_squared()

  (re, im) = (state.re * turn.re - state.im * turn.im, state.re * turn.im + state.im * turn.re)
  prove re * re + im * im == state.size_squared() * turn.point().size_squared()
  mul_monotonic(turn.point().size_squared(), slowest_fade * slowest_fade, state.size_squared())
  rounding_adds_little(re, re >> state_bits)
  rounding_adds_little(im, im >> state_bits)
  prove state.turned(turn).size_squared()
    == (re >> state_bits) * (re >> state_bits) + (im >> state_bits) * (im >> state_bits)
}

// (x - e)^2 is at most (1 + 1/n) x^2 + (1 + n) e^2, here with n = 2^14.
proof fn rounding_adds_little(exact: Int, rounded: Int) {
  require 0 <= exact - rounded * (1 << 30) < 1 << 30
  claim rounded * rounded * (1 << 74) <= 16_385 * (exact * exact + (1 << 74))

  error = exact - rounded * (1 << 30)
  prove rounded * rounded * (1 << 74) + (exact + 16_384 * error) * (exact + 16_384 * error)
    == 16_385 * (exact * exact + 16_384 * (error * error))
}

pub proof fn never_grows(state: Point, turn: State, time: Int, later: Int) {
  require turn.fades(), time <= later
  claim state.after(turn, later).size_squared() <= state.after(turn, time).size_squared()
  decreases later - time

  if time < later {
    never_grows(state, turn, time, later - 1)
    if state.after(turn, later - 1).is_audible() { shrinks(state.after(turn, later - 1), turn) }
  }
}

pub proof fn goes_on_from(state: Point, turn: State, time: Int, more: Int) {
  require time >= 0, more >= 0
  claim state.after(turn, time).after(turn, more) == state.after(turn, time + more)

  if more > 0 { goes_on_from(state, turn, time, more - 1) }
}
