// Adds up voices in vectors. A test of each sum would take most of the time, so they're written to
// wrap, and are proved to come out exact.
part of mixer

// A strand's part in one stretch: a motion, and where its states begin in a list of pairs.
data Voice { motion: u32, first: u32, level: u32 }

spec fn Voice.tone(self, motions: [Motion], pairs: [Pair], block: Int, tap: Int) -> Int {
  if @motion >= motions.size or not 0 <= @first + block < pairs.size { return 0 }
  motions[@motion].tone(point_of(pairs[@first + block]), tap)
}

spec fn tone_of(voices: [Voice], motions: [Motion], pairs: [Pair], block: Int, tap: Int) -> Int {
  voices.sum(voice => voice.tone(motions, pairs, block, tap))
}

spec fn level_of(voices: [Voice]) -> Int {
  claim result >= 0

  voices.sum(voice => Int(voice.level))
}

spec fn keep_their_levels(voices: [Voice], pairs: [Pair]) -> Bool {
  every voice in voices {
    voice.level <= group_level
      and voice.first + stretch <= pairs.size
      and every i in voice.first..voice.first + stretch {
        point_of(pairs[i]).is_within(voice.level)
      }
  }
}

// They're equal, unless one has wrapped.
spec fn are_congruent(a: Int, b: Int) -> Bool { (a - b) % (1 << 32) == 0 }

spec fn has_tile(tiles: Tiles, index: Int) -> Bool { 0 <= index < 8 and (tiles >> index) & 1 == 1 }

simd fn add_all(
  voices: [Voice],
  motions: [Motion],
  pairs: [Pair],
  tiles: Tiles,
  edit samples: Samples,
) {
  proved require keep_their_levels(voices, pairs)
  claim every at in 0..stretch_size {
    has_added(voices, motions, pairs, tiles, at, (old samples)[at], samples[at])
  }

  var from = 0
  while from < voices.size {
    invariant every at in 0..stretch_size {
      has_added(voices[..from], motions, pairs, tiles, at, (old samples)[at], samples[at])
    }

    var to = from + 1, level = Int(voices[from].level)
    while to < voices.size and level + voices[to].level <= group_level {
      invariant from < to <= voices.size and level == level_of(voices[from..to]) <= group_level

      level += voices[to].level
      to += 1
    }

    spec before = samples
    for index in 0..stretch / tile {
      invariant every at in 0..stretch_size {
        if at < index * tile_size {
          has_added(voices[from..to], motions, pairs, tiles, at, before[at], samples[at])
        } else {
          samples[at] == before[at]
        }
      }

      if (tiles >> index) & 1 == 0 { continue }
      edit blocks = samples[index * tile_size..(index + 1) * tile_size]
      add_group(voices[from..to], motions, pairs, index * tile, edit blocks)
    }

    from = to
  }
}

// The sample at `at` has had these voices added to it, if its tile is one of `tiles`.
spec fn has_added(
  voices: [Voice],
  motions: [Motion],
  pairs: [Pair],
  tiles: Tiles,
  at: Int,
  before: Int,
  after: Int,
) -> Bool {
  if not has_tile(tiles, at / tile_size) { return after == before }
  are_congruent(after, before + tone_of(voices, motions, pairs, at / block_size, at % block_size))
}

// Adds the voices' tile that begins at the block `from`.
//
// Each wave has to lose its low bits before it's added. Clearing them in the running sum comes to
// the same, and takes two instructions where multiplying, shifting and adding take three. But the
// sum then has less room, so only voices whose levels are within `group_level` can share one.
inline fn add_group(
  voices: [Voice],
  motions: [Motion],
  pairs: [Pair],
  from: Size,
  edit samples: [i32],
) {
  require samples.size == tile_size
  proved require from + tile <= stretch,
    keep_their_levels(voices, pairs),
    level_of(voices) <= group_level
  claim every at in 0..tile_size {
    are_congruent(
      samples[at],
      (old samples)[at] + tone_of(voices, motions, pairs, from + at / block_size, at % block_size),
    )
  }

  var sums = [[[i32(0); lanes]; rows]; tile]
  for done, voice in voices {
    invariant every block in 0..tile {
      every row in 0..rows {
        every k in 0..lanes {
          are_congruent(
            sums[block][row][k],
            tone_of(voices[..done], motions, pairs, from + block, row * lanes + k) << headroom_bits,
          )
        }
      }
    }

    first = Int(voice.first) + from
    pairs.prefetch(first + stretch)
    add_voice(motions[voice.motion], pairs[first..first + tile], edit sums)
  }

  prove every block in 0..tile {
    every row in 0..rows {
      every k in 0..lanes {
        sums[block][row][k] >> headroom_bits
          == tone_of(voices, motions, pairs, from + block, row * lanes + k)
      }
    }
  } by {
    group_is_bounded(voices, motions, pairs, from + block, row * lanes + k)
  }

  add_sums(sums, edit samples)
}

type Sums = [[[i32; lanes]; rows]; tile]

inline fn add_voice(motion: Motion, states: [Pair], edit sums: Sums) {
  require states.size == tile
  claim every block in 0..tile {
    every row in 0..rows {
      every k in 0..lanes {
        is_added(
          motion,
          states[block],
          row * lanes + k,
          (old sums)[block][row][k],
          sums[block][row][k],
        )
      }
    }
  }

  for block in 0..tile { add_block(motion, states[block], edit sums[block]) }
}

inline fn add_block(motion: Motion, pair: Pair, edit sums: [[i32; lanes]; rows]) {
  claim every row in 0..rows {
    every k in 0..lanes {
      is_added(motion, pair, row * lanes + k, (old sums)[row][k], sums[row][k])
    }
  }

  state = spread(pair)
  for row in 0..rows {
    invariant every r in row..rows { sums[r] == (old sums)[r] }

    spec before = sums
    for k in 0..lanes {
      invariant every lane in k..lanes { sums[row][lane] == before[row][lane] }
      invariant every lane in 0..k {
        is_added(motion, pair, row * lanes + lane, before[row][lane], sums[row][lane])
      }

      sum = sums[row][k] +% wave(state, motion.waves[row], k)
      prove motion.tone(point_of(pair), row * lanes + k)
        == point_of(pair).dot(entry(motion.waves[row], k)) >> headroom_bits
      sums[row][k] = sum & -(1 << headroom_bits)
    }
  }
}

spec fn is_added(motion: Motion, pair: Pair, tap: Int, before: Int, after: Int) -> Bool {
  before % (1 << headroom_bits) != 0
    or are_congruent(after, before + (motion.tone(point_of(pair), tap) << headroom_bits))
}

inline fn add_sums(sums: Sums, edit samples: [i32]) {
  require samples.size == tile_size
  claim every at in 0..tile_size {
    are_congruent(samples[at], (old samples)[at] + sum_at(sums, at))
  }

  for block in 0..tile {
    invariant has_sums(sums, old samples, samples, block * block_size)

    for row in 0..rows {
      for k in 0..lanes {
        at = block * block_size + row * lanes + k
        samples[at] = samples[at] +% (sums[block][row][k] >> headroom_bits)
      }
    }
  }
}

spec fn sum_at(sums: Sums, at: Int) -> Int {
  if not 0 <= at < tile_size { return 0 }
  sums[at / block_size][at % block_size / lanes][at % block_size % lanes] >> headroom_bits
}

spec fn has_sums(sums: Sums, before: [i32], after: [i32], done: Int) -> Bool {
  before.size == after.size and every at, sample in after {
    if at < done {
      are_congruent(sample, before[at] + sum_at(sums, at))
    } else {
      sample == before[at]
    }
  }
}

proof fn group_is_bounded(voices: [Voice], motions: [Motion], pairs: [Pair], block: Int, tap: Int) {
  require keep_their_levels(voices, pairs), 0 <= block < stretch, 0 <= tap < block_size
  claim -level_of(voices) <= tone_of(voices, motions, pairs, block, tap) <= level_of(voices)

  if voices.last() is some(last) {
    group_is_bounded(voices[..voices.size - 1], motions, pairs, block, tap)
    if last.motion < motions.size {
      ringing.sample_is_bounded(
        motions[last.motion],
        point_of(pairs[last.first + block]),
        last.level,
        tap,
      )
    }
  }
}

// With the state in pairs like the table's, a row's products take one multiply-add instruction.
inline fn spread(pair: Pair) -> Row {
  claim every k in 0..lanes { entry(result, k) == point_of(pair) }

  var row = [i16(0); 2 * lanes]
  for k in 0..2 * lanes { row[k] = pair[k % 2] }
  row
}

inline fn wave(state: Row, waves: Row, k: Size) -> i32 {
  require k < lanes
  claim are_congruent(result, entry(state, k).dot(entry(waves, k)))

  i32(state[2 * k]) * i32(waves[2 * k]) +% i32(state[2 * k + 1]) * i32(waves[2 * k + 1])
}
