// What a state adds to the sound, and how large that can be, for the claims. None of this is built.
part of ringing

// A block's samples are numbered from 0, and the points of its sketch follow them.
pub const taps = block_size + lanes

pub spec fn Point.dot(self, other: Point) -> Int {
  opaque

  @re * other.re + @im * other.im
}

pub spec fn entry(row: Row, lane: Int) -> Point {
  if 0 <= lane < lanes {
    Point { re: row[2 * lane], im: row[2 * lane + 1] }
  } else {
    Point { re: 0, im: 0 }
  }
}

// What a mode adds to one sample of a block, or to one point of its sketch.
pub spec fn Motion.tone(self, pair: Point, tap: Int) -> Int {
  opaque

  claim pair != Point { re: 0, im: 0 } or result == 0

  if 0 <= tap < block_size {
    pair.dot(entry(@waves[tap / lanes], tap % lanes)) >> headroom_bits
  } else {
    pair.dot(entry(@sketch, tap - block_size))
  }
}

// No sample that's made from this pair is larger than `level`.
pub spec fn Point.is_within(self, level: Int) -> Bool {
  opaque

  level >= 0 and @size_squared() << headroom_bits <= level * level
}

pub proof fn heard_is_within(state: Point, larger: Point, level: Int) {
  require larger.is_under(level), state.size_squared() <= larger.size_squared()
  claim state.heard().is_within(level)

  if state.is_audible() {
    (pair, size) = (state.heard(), (level - 47) << headroom_bits)
    cut = Point { re: state.re - (pair.re << 15), im: state.im - (pair.im << 15) }
    dot_is_bounded(state, cut, size, 47 << headroom_bits)
  }
}

// The Cauchy-Schwarz inequality.
proof fn dot_is_bounded(a: Point, b: Point, a_size: Int, b_size: Int) {
  require a_size >= 0, a.size_squared() <= a_size * a_size
  require b_size >= 0, b.size_squared() <= b_size * b_size
  claim -a_size * b_size <= a.dot(b) <= a_size * b_size

  cross = a.re * b.im - a.im * b.re
  prove a.dot(b) * a.dot(b) + cross * cross == a.size_squared() * b.size_squared()
  product_grows(a.size_squared(), b.size_squared(), a_size * a_size, b_size * b_size)
  root_is_bounded(a.dot(b), a_size * b_size)
}

proof fn root_is_bounded(n: Int, limit: Int) {
  require limit >= 0, n * n <= limit * limit
  claim -limit <= n <= limit
}

proof fn pair_dot_is_bounded(pair: Point, other: Point, level: Int, size: Int) {
  require pair.is_within(level), size >= 0, other.size_squared() <= size * size
  claim -level * size <= 32 * pair.dot(other) <= level * size

  scaled = Point { re: 32 * pair.re, im: 32 * pair.im }
  dot_is_bounded(scaled, other, level, size)
}

pub proof fn sample_is_bounded(motion: Motion, pair: Point, level: Int, tap: Int) {
  require pair.is_within(level), 0 <= tap < block_size
  claim -level <= motion.tone(pair, tap) <= level

  pair_dot_is_bounded(pair, entry(motion.waves[tap / lanes], tap % lanes), level, 1 << table_bits)
}

// A sample lies between this point of the sketch and the next.
pub spec fn point_before(sample: Int) -> Int { min(sample * (lanes - 1) / spans, lanes - 2) }

// The line between those two points' values, at the sample, times `spans`.
pub spec fn between(sample: Int, before: Int, after: Int) -> Int {
  opaque

  past = sample * (lanes - 1) - point_before(sample) * spans
  (spans - past) * before + past * after
}

// How far the table is from the sketch's line at this sample, times `spans`.
spec fn Motion.stray(self, sample: Int) -> Point {
  if not 0 <= sample < block_size { return Point { re: 0, im: 0 } }
  exact = entry(@waves[sample / lanes], sample % lanes)
  (before, after) = (entry(@sketch, point_before(sample)), entry(@sketch, point_before(sample) + 1))
  Point {
    re: spans * exact.re - (between(sample, before.re, after.re) << (table_bits - sketch_bits)),
    im: spans * exact.im - (between(sample, before.im, after.im) << (table_bits - sketch_bits)),
  }
}

pub spec fn Motion.strays_within(self, error: Int) -> Bool {
  opaque

  error >= 0 and every sample in 0..block_size {
    @stray(sample).size_squared() <= (error * stray_per_error) * (error * stray_per_error)
  }
}

spec fn Mode.is_sketched(self, motions: [Motion]) -> Bool {
  @free < motions.size
    and @damped < motions.size
    and motions[@free].strays_within(@sketch_error)
    and motions[@damped].strays_within(@sketch_error)
}

proof fn more_error_is_safe(moving: Motion, error: Int, larger: Int) {
  require moving.strays_within(error), error <= larger
  claim moving.strays_within(larger)
}

// A sample is within `limit` of the line through these two points of a sketch.
pub spec fn is_near(sample: Int, value: Int, before: Int, after: Int, limit: Int) -> Bool {
  -2 * spans * limit <= 2 * spans * value - between(sample, before, after) <= 2 * spans * limit
}

pub proof fn sketch_is_near(moving: Motion, pair: Point, level: Int, error: Int, sample: Int) {
  require pair.is_within(level), moving.strays_within(error), 0 <= sample < block_size

  spec tap = block_size + point_before(sample)
  claim is_near(
    sample,
    moving.tone(pair, sample),
    moving.tone(pair, tap),
    moving.tone(pair, tap + 1),
    level * error / whole_error + 2,
  )

  exact = entry(moving.waves[sample / lanes], sample % lanes)
  (before, after) =
    (entry(moving.sketch, tap - block_size), entry(moving.sketch, tap - block_size + 1))
  pair_dot_is_bounded(pair, moving.stray(sample), level, error * stray_per_error)
  dot_is_linear(pair, exact, before, after, moving.stray(sample), sample)
}

proof fn dot_is_linear(
  pair: Point,
  exact: Point,
  before: Point,
  after: Point,
  off: Point,
  sample: Int,
) {
  require off.re == spans * exact.re - 512 * between(sample, before.re, after.re)
  require off.im == spans * exact.im - 512 * between(sample, before.im, after.im)
  claim pair.dot(off)
    == spans * pair.dot(exact) - 512 * between(sample, pair.dot(before), pair.dot(after))
}

pub proof fn sketch_is_bounded(moving: Motion, pair: Point, level: Int, tap: Int) {
  require pair.is_within(level), block_size <= tap < taps
  claim -level * sketch_size <= 32 * moving.tone(pair, tap) <= level * sketch_size

  pair_dot_is_bounded(pair, entry(moving.sketch, tap - block_size), level, sketch_size)
}
