// The sound of the comb, a millisecond at a time, in fixed point.
//
// A tooth vibrates in a few modes, each a fading sine wave. A mode's state is a complex number that
// turns and shrinks once a millisecond. The samples in between are that number times a table, so
// none of them waits for another, and they're computed in vectors.

import math { tau }
import ./comb { Comb, Milliseconds, Tooth }
import ./pitch

pub const sample_rate = 48_000
pub const block_size = sample_rate / 1000
const lanes = 16  // samples in a vector

claim block_size % lanes == 0

// A millisecond of sound. A tooth that has just been plucked swings by about `pluck_level`.
pub type Block = [i32; block_size]

// A mode's state and its turn have 30 bits after the point, and the tables 15. Their product loses
// 10 bits more, which leaves room to add up every mode of the largest comb in an i32.
const state_bits = 30
const table_bits = 15
const headroom_bits = 10
pub const pluck_level = 1 << (2 * table_bits - headroom_bits)

claim comb.max_teeth * pluck_level <= 1 << 30

// A mode is dropped at 90 dB below a pluck, which is about the last bit of a 16-bit sample.
const audible = 1 << (state_bits - 15)
const highest_audible_hertz = 20_000.0

// The modes of a bar that's clamped at one end. The upper ones aren't harmonics and die quickly,
// which gives a music box its "ting".
table Partial | ratio: F64 | level: F64 | fades_faster: F64 {
  first       | 1.0        | 0.75       | 1.0
  second      | 6.267      | 0.2        | 5.0
  third       | 17.55      | 0.05       | 20.0
}

// How a mode moves in one millisecond.
type Motion {
  // A fading sine and cosine for each sample, side by side.
  waves: [i16; 2 * block_size],
  turn_re: i32,
  turn_im: i32,
}

type Mode {
  free: Motion,
  damped: Motion,
  plucked_re: i32,
  re: i32 = 0,
  im: i32 = 0,
  is_damped: Bool = false,
  is_audible: Bool = false,
}

pub type Ringing {
  modes: List<Mode>,
  first_modes: List<Size>,    // Tooth t has the modes from first_modes[t] to first_modes[t + 1].
  audible_modes: List<Size>,  // No other mode costs any time.
}

// A tooth that a pin has touched falls silent in the time of the `lift`.
pub fn Ringing.new(teeth: Comb, lift: Milliseconds) -> Ringing {
  var modes = List<Mode>(), first_modes: List<Size> = [0]
  for tooth in teeth {
    modes.append(modes_of(tooth, lift))
    first_modes.push(modes.size)
  }

  Ringing { modes, first_modes, audible_modes: [] }
}

fn modes_of(tooth: Tooth, lift: Milliseconds) -> List<Mode> {
  var modes = List<Mode>()
  for partial in Partial.all {
    hertz = pitch.hertz(tooth.pitch) * partial.ratio
    if hertz > highest_audible_hertz { break }
    ring = F64(tooth.ring) / partial.fades_faster
    modes.push(Mode {
      free: motion(hertz, ring),
      damped: motion(hertz, min(ring, F64(lift))),
      plucked_re: i32(fixed(partial.level, state_bits)),
    })
  }

  modes
}

// `ring` is the milliseconds that it takes to fade by 60 dB.
fn motion(hertz: F64, ring: F64) -> Motion {
  angle = tau * hertz / F64(sample_rate)
  fade = F64(0.001).pow(1.0 / (ring * F64(block_size)))
  var waves = [i16(0); 2 * block_size]
  for sample in 0..block_size {
    // The table's 1 is a step short of 2^15, to fit in an i16.
    size = fade.powi(sample) * (1.0 - 1.0 / F64(1 << table_bits))
    waves[2 * sample] = i16(fixed(size * (angle * F64(sample)).sin(), table_bits))
    waves[2 * sample + 1] = i16(fixed(size * (angle * F64(sample)).cos(), table_bits))
  }

  size = fade.powi(block_size)
  Motion {
    waves,
    turn_re: i32(fixed(size * (angle * F64(block_size)).cos(), state_bits)),
    turn_im: i32(fixed(size * (angle * F64(block_size)).sin(), state_bits)),
  }
}

fn fixed(fraction: F64, bits: Int) -> Int {
  (fraction * F64(1 << bits)).round().to_int() else panic("a fraction is from -1 to 1")
}

pub fn Ringing.damp(edit self, tooth: Size) {
  for edit mode in @modes[@first_modes[tooth]..@first_modes[tooth + 1]] { mode.is_damped = true }
}

// The pin has held the tooth still, so nothing is left of its last note.
pub fn Ringing.pluck(edit self, tooth: Size) {
  for index in @first_modes[tooth]..@first_modes[tooth + 1] {
    edit mode = @modes[index]
    if not mode.is_audible { @audible_modes.push(index) }
    (mode.re, mode.im) = (mode.plucked_re, 0)
    (mode.is_damped, mode.is_audible) = (false, true)
  }
}

pub fn Ringing.is_silent(self) -> Bool { @audible_modes.is_empty() }

pub simd fn Ringing.next_block(edit self) -> Block {
  var block = [i32(0); block_size], kept = 0
  for slot in 0..@audible_modes.size {
    index = @audible_modes[slot]
    edit mode = @modes[index]
    moving = if mode.is_damped { mode.damped } else { mode.free }

    re = i16(mode.re >> (state_bits - table_bits))
    im = i16(mode.im >> (state_bits - table_bits))

    // With the state in pairs like the table's, a row's products take one multiply-add instruction.
    var state = [i16(0); 2 * lanes]
    for k in 0..2 * lanes {
      state[k] = if k % 2 == 0 { re } else { im }
    }

    // These sums never wrap, but testing that would take most of the time. A wave is a state's size
    // times a table's, so it's under 2^30, and `headroom_bits` leaves room for the block's total.
    for row in 0..block_size / lanes {
      var waves = [i16(0); 2 * lanes]
      for k in 0..2 * lanes { waves[k] = moving.waves[2 * lanes * row + k] }
      for k in 0..lanes {
        wave =
          i32(state[2 * k]) * i32(waves[2 * k]) +% i32(state[2 * k + 1]) * i32(waves[2 * k + 1])
        block[lanes * row + k] = block[lanes * row + k] +% (wave >> headroom_bits)
      }
    }

    next_re = (Int(mode.re) * moving.turn_re - Int(mode.im) * moving.turn_im) >> state_bits
    next_im = (Int(mode.re) * moving.turn_im + Int(mode.im) * moving.turn_re) >> state_bits
    (mode.re, mode.im) = (i32(next_re), i32(next_im))
    mode.is_audible = next_re * next_re + next_im * next_im >= audible * audible
    @audible_modes[kept] = index
    kept += Int(mode.is_audible)
  }

  @audible_modes.truncate(kept)
  block
}
