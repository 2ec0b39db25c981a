// Adds up the modes that are audible in a stretch of a passage. No other mode costs any time.

part doubt, peaks, strands, sums

import ./partials { Partial, chord, partials_of, sample_of, silence }
import ./ringing {
  Motion, Pair, Point, Ringing, Row, State, at_rest, block_size, entry, headroom_bits, lanes,
  point_of, rows, sketch_extra_bits, sketch_size, stretch, taps, whole_error,
}
import ./score { Pluck, are_in_order, not_yet }

pub const stretch_size = stretch * block_size

pub type Samples = [i32; stretch_size]

// The blocks whose sums are kept in registers together.
const tile = 8
const tile_size = tile * block_size

// A bit for each tile of a stretch.
type Tiles = u8
const all_tiles: Tiles = 0xff

claim stretch == 8 * tile

// The most that the levels of a group of voices may add up to, as `add_group` explains.
const group_level = (1 << (31 - headroom_bits)) - 1

pub type Mixer {
  pub readonly teeth: read Ringing,
  pub readonly plucks: ProofOnly<List<Pluck>>,
  waiting: [Pluck],
  pub readonly start: Size = 0,
  strands: List<Strand> = [],
  partials: ProofOnly<List<Partial>> = proof_only([]),  // what each strand plays

  listed: List<Voice> = [],   // Their states are in the ringing's pairs.
  stepped: List<Voice> = [],  // Theirs are in `scratch`.
  scratch: List<Pair> = [],
}
  claim are_in_order(@plucks) and are_in_order(@waiting)
  claim keep_their_levels(@listed, @teeth.pairs) and keep_their_levels(@stepped, @scratch)
  claim @partials.size == @strands.size
    and every i, strand in @strands { strand.is_ready(@teeth, @partials[i], @start) }

  // From here on, the strands and the plucks that are waiting make up the whole sound.
  claim make_up(@teeth, @partials, @waiting, @plucks, @start)

spec fn Strand.is_ready(self, teeth: Ringing, partial: Partial, start: Int) -> Bool {
  @plays(teeth, partial, start)
    and keeps_level(teeth, partial, start, @level)
    and start < partial.pluck.ended
}

spec fn make_up(
  teeth: Ringing,
  playing: [Partial],
  waiting: [Pluck],
  all: [Pluck],
  start: Int,
) -> Bool {
  every time in start..1 << 60 {
    every tap in 0..block_size {
      chord(teeth, playing, time, tap) + sample_of(teeth, waiting, time, tap)
        == sample_of(teeth, all, time, tap)
    }
  }
}

// Every pluck before the end of the stretch has been taken up.
pub spec fn Mixer.has_arrived(self) -> Bool {
  every pluck in @waiting { pluck.at >= @start + stretch }
}

pub spec fn Mixer.is_where(self, before: Mixer) -> Bool {
  identical(@teeth, before.teeth)
    and @plucks == before.plucks
    and @start == before.start
    and @waiting == before.waiting
    and @partials == before.partials
}

// What the plucks give for this sample of the stretch.
pub spec fn Mixer.sample(self, at: Int) -> Int {
  sample_of(@teeth, @plucks, @start + at / block_size, at % block_size)
}

pub fn Mixer.new(teeth: Ringing, plucks: [Pluck]) -> Mixer {
  proved require are_in_order(plucks)
  claim identical(result.teeth, teeth) and result.plucks == plucks and result.start == 0

  Mixer { teeth, plucks: proof_only(plucks), waiting: plucks }
}

// Moves on to the stretch that begins at this time.
pub fn Mixer.go_to(edit self, start: Size) {
  proved require start >= @start
  claim @start == start and @has_arrived()
  claim identical(@teeth, old @teeth) and @plucks == old @plucks

  @start = start
  while @waiting.first() is some(pluck) and pluck.at < start + stretch {
    invariant are_in_order(@waiting) and all_play(@strands, @partials, @teeth, start)

    add_strands(edit @strands, @partials, pluck, @teeth, start)
    @partials = proof_only(@partials + partials_of(@teeth, pluck))
    @waiting = @waiting[1..]
  }

  for index in reverse 0..@strands.size {
    invariant index <= @strands.size and all_play(@strands, @partials, @teeth, start)
    invariant every i in index..@strands.size {
      keeps_level(@teeth, @partials[i], start, @strands[i].level)
        and start < @partials[i].pluck.ended
    }

    // Only silent strands are dropped, so the rest still make up the whole sound.
    invariant make_up(@teeth, @partials, @waiting, @plucks, start)

    edit strand = @strands[index]
    if strand.until <= start {
      proof is_silent_after(@teeth, @partials[index], strand.until, 1 << 60)
      proof dropping_keeps_sound(@teeth, @partials, index, @waiting, @plucks, start)
      _ = @strands.swap_remove(index)
      @partials = proof_only(@partials.swap_removed(index))
    } else {
      strand.level = strand.level_at(@teeth, proof_only(@partials[index]), start)
    }
  }
}

spec fn all_play(strands: [Strand], playing: [Partial], teeth: Ringing, start: Int) -> Bool {
  playing.size == strands.size
    and every i, strand in strands { strand.plays(teeth, playing[i], start) }
}

// Adds a strand for each mode of the pluck's tooth.
fn add_strands(
  edit strands: List<Strand>,
  playing: ProofOnly<List<Partial>>,
  pluck: Pluck,
  teeth: Ringing,
  start: Size,
) {
  proved require all_play(strands, playing, teeth, start)
  proved require pluck.at < min(min(pluck.touched, pluck.ended), start + stretch)
  claim all_play(strands, playing + partials_of(teeth, pluck), teeth, start)

  for done, index in teeth.modes_of_tooth[pluck.tooth] {
    invariant strands.size == playing.size + done
    invariant every i, strand in strands {
      strand.plays(teeth, (playing + partials_of(teeth, pluck))[i], start)
    }

    strands.push(Strand(pluck, index, teeth))
  }
}

proof fn dropping_keeps_sound(
  teeth: Ringing,
  playing: [Partial],
  index: Int,
  waiting: [Pluck],
  all: [Pluck],
  start: Int,
) {
  require 0 <= index < playing.size, make_up(teeth, playing, waiting, all, start)
  require every time in start..1 << 60 { not playing[index].state(teeth, time).is_audible() }
  claim make_up(teeth, playing.swap_removed(index), waiting, all, start)
}

// Any tiles that are left out are silent.
pub fn Mixer.mix(edit self, edit samples: Samples, tiles: Tiles = all_tiles) {
  proved require @has_arrived()
  claim @is_where(old self)

  // Each sample is the exact sum of every mode of every pluck.
  claim every at, sample in samples {
    sample == if has_tile(tiles, at / tile_size) { @sample(at) } else { 0 }
  }

  @clear_voices()
  for index in 0..@strands.size {
    invariant @is_where(old self) and @voices_play(@partials[..index])

    @add_voices(index)
    prove @partials[..index + 1] == @partials[..index] + [@partials[index]]
  }

  samples.fill(0)
  add_all(@listed, @teeth.motions, @teeth.pairs, tiles, edit samples)
  add_all(@stepped, @teeth.motions, @scratch, tiles, edit samples)
  prove every at in 0..stretch_size {
    @sample(at) == @voices_tone(at / block_size, at % block_size)
      and -(1 << 31) < @sample(at) < 1 << 31
  } by {
    partials.samples_fit(@teeth, @plucks, @start + at / block_size, at % block_size)
    strands_are_the_sound(self, at)
  }
}

proof fn strands_are_the_sound(mixing: Mixer, at: Int) {
  require mixing.has_arrived(), 0 <= at < stretch_size

  spec time = mixing.start + at / block_size
  claim mixing.sample(at) == chord(mixing.teeth, mixing.partials, time, at % block_size)

  prove every pluck in mixing.waiting {
    chord(mixing.teeth, partials_of(mixing.teeth, pluck), time, at % block_size) == 0
  }
}

spec fn Mixer.voices_tone(self, block: Int, tap: Int) -> Int {
  tone_of(@listed, @teeth.motions, @teeth.pairs, block, tap)
    + tone_of(@stepped, @teeth.motions, @scratch, block, tap)
}

spec fn Mixer.voices_play(self, playing: [Partial]) -> Bool {
  every block in 0..stretch {
    every tap in 0..taps {
      @voices_tone(block, tap) == chord(@teeth, playing, @start + block, tap)
    }
  }
}

fn Mixer.clear_voices(edit self) {
  claim @is_where(old self) and @voices_play([])

  @listed.clear()
  @stepped.clear()
  @scratch.clear()
}

spec fn Mixer.has_gained(self, before: Mixer, partial: Partial) -> Bool {
  @is_where(before) and every block in 0..stretch {
    every tap in 0..taps {
      @voices_tone(block, tap)
        == before.voices_tone(block, tap) + partial.tone(@teeth, @start + block, tap)
    }
  }
}

inline fn Mixer.add_voices(edit self, index: Size) {
  require index < @strands.size
  claim @has_gained(old self, @partials[index])

  strand = @strands[index]
  if @start < strand.listed_before {
    first = u32(strand.pairs_offset + @start)
    voice = Voice { motion: strand.motion, first, level: strand.level }
    proof listed_voice_plays(strand, @teeth, @partials[index], @start, voice)
    @listed.push(voice)
  } else {
    @add_stepped_voices(index)
  }
}

proof fn listed_voice_plays(
  strand: Strand,
  teeth: Ringing,
  partial: Partial,
  start: Int,
  voice: Voice,
) {
  require strand.is_ready(teeth, partial, start), 0 <= start < strand.listed_before
  require voice.motion == strand.motion, voice.level == strand.level
  require voice.first == strand.pairs_offset + start
  claim keep_their_levels([voice], teeth.pairs)
  claim every block in 0..stretch {
    every tap in 0..taps {
      voice.tone(teeth.motions, teeth.pairs, block, tap) == partial.tone(teeth, start + block, tap)
    }
  }

  prove every i in voice.first..voice.first + stretch {
    time = start + i - voice.first
    point_of(teeth.pairs[i]) == partial.state(teeth, time).heard()
      and (time < partial.pluck.touched or not partial.state(teeth, time).is_audible())
  } by {
    ringing.is_heard_for_life(teeth, partial.mode, start + i - voice.first - partial.pluck.at)
  }
}

// Adds a voice for the part of the stretch before the strand is touched, and one for the rest.
fn Mixer.add_stepped_voices(edit self, index: Size) {
  require index < @strands.size
  claim @has_gained(old self, @partials[index])

  teeth = @teeth
  spec partial = @partials[index]
  edit strand = @strands[index]
  (mode, level) = (teeth.modes[strand.mode], strand.level)
  free = strand.free_part(teeth, proof_only(partial), @start)
  damped = strand.damped_part(teeth, proof_only(partial), @start)
  proof parts_play(strand, teeth, partial, @start, free, damped)
  @add_stepped_voice(mode.free, level, free)
  @add_stepped_voice(mode.damped, level, damped)
}

spec fn part_tone(part: Pairs?, motions: [Motion], motion: Int, block: Int, tap: Int) -> Int {
  if part is some(pairs) and 0 <= block < stretch and 0 <= motion < motions.size {
    motions[motion].tone(point_of(pairs[block]), tap)
  } else {
    0
  }
}

spec fn stays_within(part: Pairs?, level: Int) -> Bool {
  level <= group_level
    and if part is some(pairs) {
      every pair in pairs { point_of(pair).is_within(level) }
    } else {
      true
    }
}

proof fn parts_play(
  strand: Strand,
  teeth: Ringing,
  partial: Partial,
  start: Int,
  free: Pairs?,
  damped: Pairs?,
) {
  require strand.is_ready(teeth, partial, start)
  require are_part(free, teeth, partial, start, start, strand.touched)
  require are_part(damped, teeth, partial, start, strand.touched, start + stretch)

  spec mode = teeth.modes[partial.mode]
  claim stays_within(free, strand.level) and stays_within(damped, strand.level)
  claim every block in 0..stretch {
    every tap in 0..taps {
      part_tone(free, teeth.motions, mode.free, block, tap)
          + part_tone(damped, teeth.motions, mode.damped, block, tap)
        == partial.tone(teeth, start + block, tap)
    }
  }

  is_silent_after(teeth, partial, strand.until, start + stretch)
}

fn Mixer.add_stepped_voice(edit self, motion: u32, level: u32, part: Pairs?) {
  proved require stays_within(part, level)
  claim @is_where(old self)
  claim every block in 0..stretch {
    every tap in 0..taps {
      @voices_tone(block, tap)
        == (old self).voices_tone(block, tap) + part_tone(part, @teeth.motions, motion, block, tap)
    }
  }

  pairs = part else return
  @stepped.push(Voice { motion, first: u32(@scratch.size), level })
  @scratch.extend(pairs)
}
