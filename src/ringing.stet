// How each tooth of the comb rings, a millisecond at a time, in fixed point.
//
// A tooth vibrates in a few modes, each a fading sine wave. A mode's state is a complex number that
// turns and shrinks once a millisecond. The samples in between are that number times a table.
//
// A mode goes through the same states after every pluck, until a pin touches it. So they're worked
// out here, once, and any part of a note can then be played without playing what came before.

part fading, tone

import math { tau }
import ./comb { Milliseconds, Tooth }
import ./course { is_plucked }
import ./cylinder { Cylinder }
import ./drive { Seconds, longest_run }
import ./movement
import ./pitch

pub const sample_rate = 48_000
pub const block_size = sample_rate / 1000  // A block is a millisecond of sound.
pub const lanes = 16                       // samples in a vector
pub const rows = block_size / lanes

claim block_size % lanes == 0

// The sound is mixed this many blocks at a time.
pub const stretch = 64

// A mode's state and its turn have 30 bits after the point, and the tables 15. Their product loses
// 10 bits more, which leaves room to add up every mode of the largest comb in an i32.
const state_bits = 30
const table_bits = 15
pub const headroom_bits = 10

// A tooth that has just been plucked swings by about this much.
pub const pluck_level = 1 << (2 * table_bits - headroom_bits)

claim comb.max_teeth * pluck_level <= 1 << 30

// A sketch's table is coarse, so that a sum of products needs no shift. It then has this many bits
// more than a sample.
pub const sketch_extra_bits = 1
const sketch_bits = table_bits - headroom_bits + sketch_extra_bits

pub const sketch_size = (1 << sketch_bits) + 1  // its table's 1, with room for rounding

// A sketch's error is measured in these parts of its mode's level.
pub const whole_error = 1 << error_bits
const error_bits = 12

// The steps from a block's first sample to its last, over which a sketch's points are spread.
pub const spans = block_size - 1
const stray_per_error = spans << (table_bits - error_bits)

// A mode is dropped at 90 dB below a pluck, which is about the last bit of a 16-bit sample.
const audible = 1 << (state_bits - 15)

// The most of its size that a state may keep in a millisecond. The longest ring keeps a little
// less.
const slowest_fade = (1 << state_bits) - (1 << 16)
const highest_audible_hertz = 20_000.0

// This is 16 MB, or six times what a large comb needs. Modes that don't fit are stepped as they
// play, which is slower and gives the same samples.
const default_max_listed = 1 << 22

// The modes of a bar that's clamped at one end. The upper ones aren't harmonics and die quickly,
// which gives a music box its "ting".
table Partial | ratio: F64 | percent: Int | fades_faster: F64 {
  first       | 1.0        | 75           | 1.0
  second      | 6.267      | 20           | 5.0
  third       | 17.55      | 5            | 20.0
}

fn Partial.plucked_size(self) -> Int { ((@percent << state_bits) + 50) / 100 }

pub data State { re: i32, im: i32 }

// A state's upper bits, which are all that its samples depend on.
pub type Pair = [i16; 2]

pub const at_rest: Pair = [0, 0]

// A fading sine and cosine for each of a vector's samples, side by side.
pub type Row = [i16; 2 * lanes]

// How a mode moves in one millisecond. `sketch` is the same wave as `waves`, at evenly spaced
// points from the first sample to the last.
//
// Its numbers come from floating point, so what the proofs need of them is checked as it's made.
pub type Motion {
  pub readonly waves: [Row; rows],
  pub readonly sketch: Row,
  pub readonly turn: State,
}
  claim @turn.fades()
  claim every row in @waves { is_bounded(row, 1 << table_bits) }
  claim is_bounded(@sketch, sketch_size)

spec fn is_bounded(row: Row, size: Int) -> Bool {
  every lane in 0..lanes { entry(row, lane).size_squared() <= size * size }
}

fn check_bounded(row: Row, size: u16) {
  claim is_bounded(row, size)

  for lane in 0..lanes {
    (sine, cosine) = (Int(row[2 * lane]), Int(row[2 * lane + 1]))
    if sine * sine + cosine * cosine > Int(size) * size { panic("a table is no larger than 1") }
  }
}

pub data Mode {
  plucked: State,
  free: u32,    // This and `damped` are indexes into the motions.
  damped: u32,  // how it moves while a pin is touching it
  sketch_error: Size,
  life: Size,  // the milliseconds for which it's audible, if no pin touches it
  first_checkpoint: Size,
  listed_at: Size?,  // where its states begin in the list of pairs
}

pub type Ringing {
  pub readonly motions: List<Motion> = [],
  pub readonly modes: List<Mode> = [],
  pub readonly modes_of_tooth: List<List<Size>> = [],

  // Each mode's state at the start of each stretch of its life, and a limit on its samples from
  // there on.
  pub readonly checkpoints: List<State> = [],
  pub readonly levels: List<u32> = [],

  // Each mode's whole life, with a stretch of silence before and after it.
  pub readonly pairs: List<Pair>,
}
  // The lists have just the states that stepping each mode from its pluck would give.
  claim every mode in @modes {
    mode.has_life(@motions)
      and mode.has_checkpoints(@motions, @checkpoints)
      and mode.has_pairs(@motions, @pairs)
  }

  claim every mode in @modes { mode.is_sketched(@motions) }
  claim are_levels(@levels, @checkpoints)
  claim @pairs.size >= stretch
    and every i in @pairs.size - stretch..@pairs.size { @pairs[i] == at_rest }
  claim every indexes in @modes_of_tooth { are_partials(indexes, @modes) }

// They're one tooth's modes, and share one pluck between them.
spec fn are_partials(indexes: [Size], modes: [Mode]) -> Bool {
  indexes.size <= Partial.all.size and every rank, index in indexes {
    index < modes.size and modes[index].plucked.re == Partial.all[rank].plucked_size()
  }
}

// Teeth that sound the same share their modes, and a tooth that's never plucked has none.
pub fn Ringing.new(
  barrel: Cylinder,
  spring: Seconds,
  max_listed: Size = default_max_listed,
) -> Ringing {
  // Every tooth that the winding plucks has a sound.
  claim result.modes_of_tooth.size == barrel.comb.size
  claim every tooth, indexes in result.modes_of_tooth {
    every time in 0..longest_run(spring) {
      not is_plucked(barrel, spring, tooth, time) or not indexes.is_empty()
    }
  }

  Ringing.of_teeth(barrel.comb, movement.teeth_heard(barrel, spring), barrel.lift, max_listed)
}

pub fn Ringing.of_teeth(
  teeth: [Tooth],
  is_used: [Bool],
  lift: Milliseconds,
  max_listed: Size = default_max_listed,
) -> Ringing {
  claim result.modes_of_tooth.size == teeth.size
  claim every index, modes in result.modes_of_tooth { is_used.get(index) == not modes.is_empty() }

  var ringing = Ringing { pairs: List.filled(stretch, at_rest) }

  // A tooth's modes last for under 1.8 times its ring between them. Growing would waste memory.
  sounds = Set.of(teeth.map(tooth => (tooth.pitch, tooth.ring))).keys()
  ringing.pairs.reserve(min(max_listed, sounds.sum(((_, ring)) => ring * 9 / 5 + 4 * stretch)))

  var known = Map<(Int, Int), List<Size>>()
  for index, tooth in teeth {
    invariant ringing.modes_of_tooth.size == index
    invariant every _, modes in known {
      not modes.is_empty() and are_partials(modes, ringing.modes)
    }

    ringing.modes_of_tooth.push(
      if is_used[index] {
        known.get_or_insert_by(
          (tooth.pitch, tooth.ring),
          () => ringing.add_tooth(tooth, lift, max_listed),
        )
      } else {
        []
      }
    )
  }

  ringing
}

// Returns the tooth's modes. Once a pin has touched it, it falls silent in the time of the `lift`.
fn Ringing.add_tooth(edit self, tooth: Tooth, lift: Milliseconds, max_listed: Size) -> List<Size> {
  claim not result.is_empty() and are_partials(result, @modes)
  claim (old @modes).is_prefix_of(@modes) and @modes_of_tooth == old @modes_of_tooth

  var added = List<Size>()
  for rank, partial in Partial.all {
    hertz = pitch.hertz(tooth.pitch) * partial.ratio
    if rank > 0 and hertz > highest_audible_hertz { break }
    ring = F64(tooth.ring) / partial.fades_faster
    added.push(@modes.size)
    plucked = State { re: i32(partial.plucked_size()), im: 0 }
    @add_mode(plucked, hertz, ring, min(ring, F64(lift)), max_listed)
  }

  added
}

fn Ringing.add_mode(
  edit self,
  plucked: State,
  hertz: F64,
  ring: F64,
  damped_ring: F64,
  max_listed: Size,
) {
  proved require audible <= plucked.re <= 1 << state_bits, plucked.im == 0
  claim terminates
  claim @modes.size == old @modes.size + 1 and (old @modes).is_prefix_of(@modes)
  claim @modes[old @modes.size].plucked == plucked and @modes_of_tooth == old @modes_of_tooth

  (free, damped) = (motion(hertz, ring), motion(hertz, damped_ring))
  (first, first_checkpoint) = (@pairs.size, @checkpoints.size)
  life = list_states(plucked, free.turn, max_listed, edit @checkpoints, edit @levels, edit @pairs)
  fits = first + life <= max_listed
  if fits { @pairs.grow_by(stretch, at_rest) } else { @pairs.truncate(first) }
  listed_at: Size? = if fits { first } else { none }
  index = u32(@motions.size)
  @motions.extend([free, damped])
  (free_error, damped_error) = (sketch_error(free), sketch_error(damped))
  proof more_error_is_safe(free, free_error, max(free_error, damped_error))
  proof more_error_is_safe(damped, damped_error, max(free_error, damped_error))
  mode = Mode {
    plucked,
    free: index,
    damped: index + 1,
    sketch_error: max(free_error, damped_error),
    life,
    first_checkpoint,
    listed_at,
  }

  prove every age in life..life + stretch { not plucked.point().after(free.turn, age).is_audible() }

  prove mode.has_life(@motions) and mode.has_checkpoints(@motions, @checkpoints)
  prove mode.has_pairs(@motions, @pairs)
  prove every earlier in @modes {
    earlier.has_life(@motions)
      and earlier.has_checkpoints(@motions, @checkpoints)
      and earlier.has_pairs(@motions, @pairs)
  }

  @modes.push(mode)
}

// Steps a mode for as long as it's audible, and returns how long that is. It adds the states to the
// lists, but no pairs beyond `max_listed`.
fn list_states(
  plucked: State,
  turn: State,
  max_listed: Size,
  edit checkpoints: List<State>,
  edit levels: List<u32>,
  edit pairs: List<Pair>,
) -> Size {
  proved require turn.fades(), plucked.point().is_audible(), are_levels(levels, checkpoints)
  claim terminates
  claim result > 0 and plucked.point().after(turn, result - 1).is_audible()
  claim not plucked.point().after(turn, result).is_audible() and are_levels(levels, checkpoints)
  claim lists_checkpoints(plucked, turn, result, old checkpoints, checkpoints)
  claim lists_pairs(
    plucked,
    turn,
    min(result, max(max_listed - old pairs.size, 0)),
    old pairs,
    pairs,
  )

  first = pairs.size
  var state = plucked, life: Size = 0
  while state.is_audible() {
    invariant state.point() == plucked.point().after(turn, life) and are_levels(levels, checkpoints)
    invariant plucked.point().after(turn, life - 1).is_audible()
    invariant lists_checkpoints(plucked, turn, life, old checkpoints, checkpoints)
    invariant lists_pairs(plucked, turn, min(life, max(max_listed - first, 0)), old pairs, pairs)
    decreases state.point().size_squared()

    proof shrinks(state.point(), turn)
    if life % stretch == 0 {
      checkpoints.push(state)
      levels.push(state.level())
    }

    if first + life < max_listed { pairs.push(state.pair()) }
    state = state.turned(turn)
    life += 1
  }

  life
}

// `ring` is the milliseconds that it takes to fade by 60 dB.
fn motion(hertz: F64, ring: F64) -> Motion {
  angle = tau * hertz / F64(sample_rate)
  fade = F64(0.001).pow(1.0 / (ring * F64(block_size)))
  var waves = [[i16(0); 2 * lanes]; rows]
  for sample in 0..block_size {
    // The table's 1 is a step short of 2^15, to fit in an i16.
    size = fade.powi(sample) * (1.0 - 1.0 / F64(1 << table_bits))
    (row, lane) = (sample / lanes, sample % lanes)
    waves[row][2 * lane] = i16(fixed(size * (angle * F64(sample)).sin(), table_bits))
    waves[row][2 * lane + 1] = i16(fixed(size * (angle * F64(sample)).cos(), table_bits))
  }

  var sketch = [i16(0); 2 * lanes]
  for point in 0..lanes {
    sample = F64(point) * sketch_gap
    size = fade.pow(sample)
    sketch[2 * point] = i16(fixed(size * (angle * sample).sin(), sketch_bits))
    sketch[2 * point + 1] = i16(fixed(size * (angle * sample).cos(), sketch_bits))
  }

  size = fade.powi(block_size)
  turn = State {
    re: i32(fixed(size * (angle * F64(block_size)).cos(), state_bits)),
    im: i32(fixed(size * (angle * F64(block_size)).sin(), state_bits)),
  }

  if turn.size_squared() > slowest_fade * slowest_fade { panic("every mode fades") }
  for row in waves { check_bounded(row, 1 << table_bits) }
  check_bounded(sketch, sketch_size)
  Motion { waves, sketch, turn }
}

const sketch_gap = F64(spans) / F64(lanes - 1)

// Returns how far a sample can be from the line between the two points of the sketch around it.
// It's measured on the tables themselves, so it takes in their rounding.
fn sketch_error(moving: Motion) -> Size {
  claim moving.strays_within(result)

  var worst = 0
  for sample in 0..block_size {
    invariant worst >= 0 and every done in 0..sample { moving.stray(done).size_squared() <= worst }

    (re, im) = (stray(moving, sample, 0), stray(moving, sample, 1))
    worst = max(worst, re * re + im * im)
  }

  root = worst.isqrt()
  error = root / stray_per_error + 1
  error
}

// `half` is 0 for the sine and 1 for the cosine.
fn stray(moving: Motion, sample: Size, half: Size) -> Int {
  require sample < block_size, half < 2
  claim result == if half == 0 { moving.stray(sample).re } else { moving.stray(sample).im }

  point = min(sample * (lanes - 1) / spans, lanes - 2)
  past = sample * (lanes - 1) - point * spans
  line = (spans - past) * Int(moving.sketch[2 * point + half])
    + past * Int(moving.sketch[2 * point + 2 + half])
  spans * Int(moving.waves[sample / lanes][2 * (sample % lanes) + half])
    - (line << (table_bits - sketch_bits))
}

fn fixed(fraction: F64, bits: Int) -> Int {
  (fraction * F64(1 << bits)).round().to_int() else panic("a fraction is from -1 to 1")
}

// Returns the state a millisecond later.
pub fn State.turned(self, turn: State) -> State {
  claim result.point() == @point().turned(turn)

  State {
    re: i32((Int(@re) * turn.re - Int(@im) * turn.im) >> state_bits),
    im: i32((Int(@re) * turn.im + Int(@im) * turn.re) >> state_bits),
  }
}

fn State.size_squared(self) -> Int {
  claim result == @point().size_squared()

  Int(@re) * @re + Int(@im) * @im
}

pub fn State.is_audible(self) -> Bool {
  claim result == @point().is_audible()

  @size_squared() >= audible * audible
}

pub fn State.pair(self) -> Pair {
  claim if @point().is_audible() { point_of(result) == @point().heard() }

  [i16(@re >> (state_bits - table_bits)), i16(@im >> (state_bits - table_bits))]
}

// Returns a limit on the samples of this state and all later ones. Cutting a state to a pair can
// add √2 steps of a pair to its size, which is under 46 in a sample, and two more roundings follow.
fn State.level(self) -> u32 {
  claim @point().is_under(result)
  claim @point().size_squared() > 1 << 60 or result <= pluck_level + 48

  size = @size_squared().isqrt()
  u32((size >> headroom_bits) + 48)
}

// Returns a mode's state at this many milliseconds after a pluck, if no pin has touched it.
pub fn Ringing.state_at(self, mode: Mode, age: Size) -> State {
  claim if @modes.has(mode) and age < mode.life { result.point() == mode.state(@motions, age) }

  turn = @motions[mode.free].turn
  var state = @checkpoints[mode.first_checkpoint + age / stretch]
  for done in 0..age % stretch {
    spec reached = age - age % stretch + done

    invariant if @modes.has(mode) and age < mode.life {
      state.point() == mode.state(@motions, reached)
    }

    prove if @modes.has(mode) and age < mode.life { state.point().is_audible() } by {
      never_grows(mode.plucked.point(), turn, reached, mode.life - 1)
    }

    state = state.turned(turn)
  }

  state
}

// Returns how long a tooth is audible after a pluck, if a pin touches it at the age `touched`.
pub fn Ringing.life(self, tooth: Size, touched: Size) -> Size {
  claim terminates

  var longest = 0
  for index in @modes_of_tooth[tooth] {
    mode = @modes[index]
    var life = min(mode.life, touched)
    if touched < mode.life {
      turn = @motions[mode.damped].turn
      var state = @state_at(mode, touched)
      while state.is_audible() {
        decreases state.point().size_squared()

        proof shrinks(state.point(), turn)
        state = state.turned(turn)
        life += 1
      }
    }

    longest = max(longest, life)
  }

  longest
}
