// Adds up the modes that are audible in a stretch of a passage. No other mode costs any time.

part peaks, sums

import ./ringing {
  Mode, Motion, Pair, Ringing, Row, State, at_rest, block_size, entry, headroom_bits, lanes,
  point_of, rows, sketch_extra_bits, stretch, whole_error,
}
import ./score { Pluck, not_yet }

pub const stretch_size = stretch * block_size

pub type Samples = [i32; stretch_size]

// The blocks whose sums are kept in registers together.
const tile = 8
const tile_size = tile * block_size

// A bit for each tile of a stretch.
type Tiles = u8
const all_tiles: Tiles = 0xff

claim stretch == 8 * tile

// The most that the levels of a group of voices may add up to, as `add_group` explains.
const group_level = (1 << (31 - headroom_bits)) - 1

data Moving { time: Size, state: State }

// One mode of one note. It rings freely from `plucked`, and is damped from `touched` to `until`.
type Strand {
  mode: u32,
  plucked: Size,
  touched: Size,  // This is `until` if it dies away first.
  until: Size,

  // These are all that most stretches need, so they're kept at hand.
  level: u32 = 0,  // a limit on its samples in this stretch
  first_level: u32,
  motion: u32,
  sketch_error: u32,
  pairs_offset: Int,   // Adding a time to this gives the place of its state in the ringing's pairs,
  listed_before: Int,  // for a stretch that starts before this.

  // How far its damped states had been stepped, before and after the last time that it was played.
  began: Moving? = none,
  reached: Moving? = none,
}

fn Strand.new(pluck: Pluck, index: Size, mode: Mode) -> Strand {
  (dies, touched) = (pluck.at + mode.life, min(pluck.touched, pluck.ended))
  listed_before = if touched < dies { touched - stretch + 1 } else { dies }
  Strand {
    mode: u32(index),
    plucked: pluck.at,
    touched: min(touched, dies),
    until: if touched < dies { pluck.ended } else { dies },
    first_level: u32(mode.first_checkpoint),
    motion: mode.free,
    sketch_error: u32(mode.sketch_error),
    pairs_offset: (mode.listed_at else 0) - pluck.at,
    listed_before: if mode.listed_at is none { 0 } else { listed_before },
  }
}

pub type Mixer {
  teeth: read Ringing,
  waiting: [Pluck],
  start: Size = 0,
  strands: List<Strand> = [],

  listed: List<Voice> = [],   // Their states are in the ringing's pairs.
  stepped: List<Voice> = [],  // Theirs are in `scratch`.
  scratch: List<Pair> = [],
}

pub fn Mixer.new(teeth: Ringing, plucks: [Pluck]) -> Mixer { Mixer { teeth, waiting: plucks } }

// Moves on to the stretch that begins at this time.
pub fn Mixer.go_to(edit self, start: Size) {
  @start = start
  while @waiting.first() is some(pluck) and pluck.at < start + stretch {
    for index in @teeth.modes_of_tooth[pluck.tooth] {
      @strands.push(Strand(pluck, index, @teeth.modes[index]))
    }

    @waiting = @waiting[1..]
  }

  levels = @teeth.levels[..]
  for index in reverse 0..@strands.size {
    edit strand = @strands[index]
    if strand.until <= start {
      _ = @strands.swap_remove(index)
    } else {
      age = max(min(start, strand.touched - 1) - strand.plucked, 0)
      strand.level = levels[strand.first_level + age / stretch]
    }
  }
}

// Any tiles that are left out are silent.
pub fn Mixer.mix(edit self, edit samples: Samples, tiles: Tiles = all_tiles) {
  @clear_voices()
  for index in 0..@strands.size { @add_voices(index) }
  samples.fill(0)
  add_all(@listed, @teeth.motions, @teeth.pairs, tiles, edit samples)
  add_all(@stepped, @teeth.motions, @scratch, tiles, edit samples)
}

fn Mixer.clear_voices(edit self) {
  @listed.clear()
  @stepped.clear()
  @scratch.clear()
}

inline fn Mixer.add_voices(edit self, index: Size) {
  strand = @strands[index]
  if @start < strand.listed_before {
    first = u32(strand.pairs_offset + @start)
    @listed.push(Voice { motion: strand.motion, first, level: strand.level })
  } else {
    @add_stepped_voices(index)
  }
}

// Adds a voice for the part of the stretch before the strand is touched, and one for the rest.
fn Mixer.add_stepped_voices(edit self, index: Size) {
  (teeth, start, end) = (@teeth, @start, @start + stretch)
  edit strand = @strands[index]
  (mode, level) = (teeth.modes[strand.mode], strand.level)

  (from, to) = (max(start, strand.plucked), min(end, strand.touched))
  if from < to {
    first = @scratch.size
    @stepped.push(Voice { motion: mode.free, first: u32(first), level })
    @scratch.grow_by(stretch, at_rest)
    edit pairs = @scratch[first + from - start..first + to - start]
    if mode.listed_at is some(listed) {
      pairs.copy_from(teeth.pairs[listed + from - strand.plucked..listed + to - strand.plucked])
    } else {
      _ = step(
        teeth.state_at(mode, from - strand.plucked),
        teeth.motions[mode.free].turn,
        edit pairs,
      )
    }
  }

  if strand.touched < min(end, strand.until) {
    turn = teeth.motions[mode.damped].turn
    if strand.reached is some(reached) and reached.time <= start { strand.began = reached }
    var moving = strand.began else Moving {
      time: strand.touched,
      state: teeth.state_at(mode, strand.touched - strand.plucked),
    }

    while moving.time < start and moving.state.is_audible() {
      moving = Moving { time: moving.time + 1, state: moving.state.turned(turn) }
    }

    if not moving.state.is_audible() {
      strand.until = moving.time
      return
    }

    strand.began = moving
    first = @scratch.size
    @stepped.push(Voice { motion: mode.damped, first: u32(first), level })
    @scratch.grow_by(stretch, at_rest)
    edit pairs = @scratch[first + moving.time - start..first + min(end, strand.until) - start]
    strand.reached = Moving {
      time: moving.time + pairs.size,
      state: step(moving.state, turn, edit pairs),
    }
  }
}

// Fills `pairs` with the states from this one on, for as long as they're audible, and returns the
// next.
fn step(first: State, turn: State, edit pairs: [Pair]) -> State {
  var state = first
  for edit pair in pairs {
    if not state.is_audible() { break }
    pair = state.pair()
    state = state.turned(turn)
  }

  state
}
