// Adds up the modes that are audible in a stretch of a passage. No other mode costs any time.

part peaks

import ./ringing {
  Motion, Pair, Ringing, Row, State, at_rest, block_size, headroom_bits, lanes, rows,
  sketch_extra_bits, stretch, whole_error,
}
import ./score { Pluck, not_yet }

pub const stretch_size = stretch * block_size

pub type Samples = [i32; stretch_size]

// The blocks whose sums are kept in registers together.
const tile = 8

// A bit for each tile of a stretch.
type Tiles = u8
const all_tiles: Tiles = 0xff

claim stretch == 8 * tile

// The most that the levels of a group of voices may add up to, as `add_group` explains.
const group_level = (1 << (31 - headroom_bits)) - 1

data Moving { time: Size, state: State }

// One mode of one note. It rings freely from `plucked`, and is damped from `touched` to `until`.
type Strand {
  mode: u32,
  plucked: Size,
  touched: Size,  // This is `until` if it dies away first.
  until: Size,

  // Its state at the start of the last stretch in which it was stepped while damped.
  damped: Moving? = none,
}

// A strand's part in one stretch: a motion, and where its states begin in a list of pairs.
data Voice { motion: u32, first: u32, level: u32 }

pub type Mixer {
  teeth: read Ringing,
  waiting: [Pluck],
  start: Size = 0,
  strands: List<Strand> = [],

  listed: List<Voice> = [],   // Their states are in the ringing's pairs.
  stepped: List<Voice> = [],  // Theirs are in `scratch`.
  scratch: List<Pair> = [],
}

pub fn Mixer.new(teeth: Ringing, plucks: [Pluck]) -> Mixer { Mixer { teeth, waiting: plucks } }

// Moves on to the stretch that begins at this time.
pub fn Mixer.go_to(edit self, start: Size) {
  @start = start
  while @waiting.first() is some(pluck) and pluck.at < start + stretch {
    for index in @teeth.modes_of_tooth[pluck.tooth] {
      mode = @teeth.modes[index]
      dies = pluck.at + mode.life
      touched = min(pluck.touched, pluck.ended)
      @strands.push(Strand {
        mode: u32(index),
        plucked: pluck.at,
        touched: min(touched, dies),
        until: if touched < dies { pluck.ended } else { dies },
      })
    }

    @waiting = @waiting[1..]
  }

  @strands.retain(strand => strand.until > start)
}

// Any tiles that are left out are silent.
pub fn Mixer.mix(edit self, edit samples: Samples, tiles: Tiles = all_tiles) {
  @clear_voices()
  for index in 0..@strands.size { @add_voices(index) }
  samples.fill(0)
  add_all(@listed, @teeth.motions, @teeth.pairs, tiles, edit samples)
  add_all(@stepped, @teeth.motions, @scratch, tiles, edit samples)
}

fn Mixer.clear_voices(edit self) {
  @listed.clear()
  @stepped.clear()
  @scratch.clear()
}

// Returns a limit on the strand's samples in this stretch.
inline fn Mixer.level_of(self, strand: Strand) -> u32 {
  age = min(@start, strand.touched - 1) - strand.plucked
  @teeth.modes[strand.mode].checkpoints[max(age, 0) / stretch].level
}

inline fn Mixer.add_voices(edit self, index: Size) {
  strand = @strands[index]
  mode = @teeth.modes[strand.mode]
  age = @start - strand.plucked
  level = @level_of(strand)
  is_cut_short = strand.touched < min(@start + stretch, strand.plucked + mode.life)
  if not is_cut_short and mode.listed_at is some(first) {
    @listed.push(Voice { motion: mode.free, first: u32(first + age), level })
  } else {
    @add_stepped_voices(index, level)
  }
}

// Adds a voice for the part of the stretch before the strand is touched, and one for the rest.
fn Mixer.add_stepped_voices(edit self, index: Size, level: u32) {
  (teeth, start, end) = (@teeth, @start, @start + stretch)
  edit strand = @strands[index]
  mode = teeth.modes[strand.mode]

  (from, to) = (max(start, strand.plucked), min(end, strand.touched))
  if from < to {
    first = @scratch.size
    @stepped.push(Voice { motion: mode.free, first: u32(first), level })
    @scratch.grow_by(stretch, at_rest)
    edit pairs = @scratch[first + from - start..first + to - start]
    if mode.listed_at is some(listed) {
      pairs.copy_from(teeth.pairs[listed + from - strand.plucked..listed + to - strand.plucked])
    } else {
      step(teeth.state_at(mode, from - strand.plucked), teeth.motions[mode.free].turn, edit pairs)
    }
  }

  if strand.touched < min(end, strand.until) {
    turn = teeth.motions[mode.damped].turn
    var moving = strand.damped else Moving {
      time: strand.touched,
      state: teeth.state_at(mode, strand.touched - strand.plucked),
    }

    while moving.time < start and moving.state.is_audible() {
      moving = Moving { time: moving.time + 1, state: moving.state.turned(turn) }
    }

    if not moving.state.is_audible() {
      strand.until = moving.time
      return
    }

    strand.damped = moving
    first = @scratch.size
    @stepped.push(Voice { motion: mode.damped, first: u32(first), level })
    @scratch.grow_by(stretch, at_rest)
    edit pairs = @scratch[first + moving.time - start..first + min(end, strand.until) - start]
    step(moving.state, turn, edit pairs)
  }
}

// Fills `pairs` with the states from this one on, for as long as they're audible.
fn step(first: State, turn: State, edit pairs: [Pair]) {
  var state = first
  for edit pair in pairs {
    if not state.is_audible() { return }
    pair = state.pair()
    state = state.turned(turn)
  }
}

simd fn add_all(
  voices: [Voice],
  motions: [Motion],
  pairs: [Pair],
  tiles: Tiles,
  edit samples: Samples,
) {
  var from = 0
  while from < voices.size {
    var to = from + 1, level = Int(voices[from].level)
    while to < voices.size and level + voices[to].level <= group_level {
      level += voices[to].level
      to += 1
    }

    for block in 0..stretch by tile {
      if (tiles >> (block / tile)) & 1 == 0 { continue }
      edit blocks = samples[block * block_size..(block + tile) * block_size]
      add_group(voices[from..to], motions, pairs[block..], edit blocks)
    }

    from = to
  }
}

// Each wave has to lose its low bits before it's added. Clearing them in the running sum comes to
// the same, and takes two instructions where multiplying, shifting and adding take three. But the
// sum then has less room, so only voices whose levels are within `group_level` can share one.
//
// Those levels and `headroom_bits` keep these sums from wrapping, and testing them would take most
// of the time.
inline fn add_group(voices: [Voice], motions: [Motion], pairs: [Pair], edit samples: [i32]) {
  require samples.size == tile * block_size

  var sums = [[[i32(0); lanes]; rows]; tile]
  for voice in voices {
    waves = motions[voice.motion].waves
    states = pairs[Int(voice.first)..Int(voice.first) + tile]
    pairs.prefetch(Int(voice.first) + stretch)
    for block in 0..tile {
      state = spread(states[block])
      for row in 0..rows {
        for k in 0..lanes {
          sum = sums[block][row][k] +% wave(state, waves[row], k)
          sums[block][row][k] = sum & -(1 << headroom_bits)
        }
      }
    }
  }

  for block in 0..tile {
    for row in 0..rows {
      for k in 0..lanes {
        at = block * block_size + row * lanes + k
        samples[at] = samples[at] +% (sums[block][row][k] >> headroom_bits)
      }
    }
  }
}

// With the state in pairs like the table's, a row's products take one multiply-add instruction.
inline fn spread(pair: Pair) -> Row {
  var row = [i16(0); 2 * lanes]
  for k in 0..2 * lanes { row[k] = pair[k % 2] }
  row
}

inline fn wave(state: Row, waves: Row, k: Size) -> i32 {
  require k < lanes

  i32(state[2 * k]) * i32(waves[2 * k]) +% i32(state[2 * k + 1]) * i32(waves[2 * k + 1])
}
