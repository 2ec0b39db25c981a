// Finds the loudest sample exactly, while mixing very little of the sound.
//
// A stretch is first sketched: only its louder modes, and only at a third as many points. All that
// the sketch leaves out has a limit, so a tile only has to be mixed if it might hold a new peak.
part of mixer

// Voices whose levels add up to no more than this can't make a sketch's sums wrap.
const sketch_level = 32 * ((1 << 31) - 1) / sketch_size

// Returns the stretch's largest sample, ignoring the sign, or `known` if that's larger.
pub fn Mixer.peak(edit self, known: Size, edit samples: Samples) -> Size {
  proved require @has_arrived()
  claim @is_where(old self) and result >= known
  claim every at in 0..stretch_size { -result <= @sample(at) <= result }
  claim result == known or any at in 0..stretch_size { @sample(at).abs() == result }

  tiles = @tiles_that_might_pass(known)
  if tiles == 0 { return known }
  @mix(edit samples, tiles)
  max(known, peak_of(samples))
}

fn Mixer.tiles_that_might_pass(edit self, known: Size) -> Tiles {
  proved require @has_arrived()
  claim @is_where(old self)
  claim every at in 0..stretch_size {
    has_tile(result, at / tile_size) or -known <= @sample(at) <= known
  }

  @clear_voices()

  // Any choice here gives the same peak. This one balances the sketch's time against the mixing's.
  quiet = known / (@strands.size + 1)
  var sketched = 0, doubt = 0
  proof nothing_is_sketched(self)
  for index in 0..@strands.size {
    // Each partial so far is either in the sketch or allowed for in the doubt.
    invariant @is_where(old self) and @sketches(index, sketched, doubt)

    (level, error) = (Int(@strands[index].level), Int(@strands[index].sketch_error))
    if level < quiet or error >= whole_error / 2 {
      proof leaving_out_adds_doubt(self, index, sketched, doubt)
      doubt += level
    } else {
      spec before = self
      @add_voices(index)
      proof sketching_adds_doubt(before, self, index, sketched, doubt)
      sketched += level
      doubt += level * error / whole_error + 2  // for rounding this and the sample
    }
  }

  tiles = if sketched + doubt <= known {
    u8(0)
  } else if doubt >= known or sketched > sketch_level {
    all_tiles
  } else {
    passing_tiles(@listed, @stepped, @scratch, @teeth, known - doubt)
  }

  prove every at in 0..stretch_size {
    has_tile(tiles, at / tile_size) or -known <= @sample(at) <= known
  } by {
    strands_are_the_sound(self, at)
    if not has_tile(tiles, at / tile_size) {
      quiet_sketch_is_quiet(self, sketched, doubt, known, at / block_size, at % block_size)
    }
  }

  tiles
}

spec fn sketch_of(
  listed: [Voice],
  stepped: [Voice],
  scratch: [Pair],
  teeth: Ringing,
  block: Int,
  tap: Int,
) -> Int {
  tone_of(listed, teeth.motions, teeth.pairs, block, tap)
    + tone_of(stepped, teeth.motions, scratch, block, tap)
}

// Returns the tiles in which the sketch of these voices goes above `limit`.
simd fn passing_tiles(
  listed: [Voice],
  stepped: [Voice],
  scratch: [Pair],
  teeth: Ringing,
  limit: Size,
) -> Tiles {
  proved require every block in 0..stretch {
    every tap in block_size..taps {
      -(1 << 31) < sketch_of(listed, stepped, scratch, teeth, block, tap) < 1 << 31
    }
  }

  claim are_marked(listed, stepped, scratch, teeth, limit, result, stretch)

  var tiles: Tiles = 0
  for pass in 0..stretch / (2 * tile) {
    from = pass * 2 * tile
    var sums = [[i32(0); lanes]; 2 * tile]
    add_sketches(listed, teeth.motions, teeth.pairs, from, edit sums)
    add_sketches(stepped, teeth.motions, scratch, from, edit sums)

    for half in 0..2 {
      invariant are_marked(listed, stepped, scratch, teeth, limit, tiles, from + half * tile)

      if largest_in(sums, half * tile) >> sketch_extra_bits > limit {
        tiles = with_tile(tiles, 2 * pass + half)
      }
    }
  }

  tiles
}

// Up to the block `end`, each tile that isn't one of `tiles` has a sketch that's within `limit`.
spec fn are_marked(
  listed: [Voice],
  stepped: [Voice],
  scratch: [Pair],
  teeth: Ringing,
  limit: Int,
  tiles: Tiles,
  end: Int,
) -> Bool {
  every block in 0..end {
    every tap in block_size..taps {
      has_tile(tiles, block / tile)
        or -(2 * limit + 1)
          <= sketch_of(listed, stepped, scratch, teeth, block, tap)
          <= 2 * limit + 1
    }
  }
}

inline fn with_tile(tiles: Tiles, index: Size) -> Tiles {
  require index < 8
  claim every other in 0..8 {
    has_tile(result, other) == (other == index or has_tile(tiles, other))
  }

  tiles | (u8(1) << index)
}

type Sketch = [[i32; lanes]; 2 * tile]

// Returns the largest sum, ignoring the sign, in the tile that begins at the block `from`.
inline fn largest_in(sums: Sketch, from: Size) -> Int {
  require from <= tile
  claim every block in from..from + tile {
    every k in 0..lanes { -result <= sums[block][k] <= result }
  }

  var highs = [i32(0); lanes], lows = [i32(0); lanes]
  for at in 0..tile {
    invariant every block in from..from + at {
      every k in 0..lanes { lows[k] <= sums[block][k] <= highs[k] }
    }

    for k in 0..lanes {
      highs[k] = max(highs[k], sums[from + at][k])
      lows[k] = min(lows[k], sums[from + at][k])
    }
  }

  var high = i32(0), low = i32(0)
  for k in 0..lanes { (low, high) = (min(low, lows[k]), max(high, highs[k])) }

  max(Int(high), -Int(low))
}

inline fn add_sketches(
  voices: [Voice],
  motions: [Motion],
  pairs: [Pair],
  from: Size,
  edit sums: Sketch,
) {
  claim every block in 0..2 * tile {
    every k in 0..lanes {
      are_congruent(
        sums[block][k],
        (old sums)[block][k] + tone_of(voices, motions, pairs, from + block, block_size + k),
      )
    }
  }

  for done, voice in voices {
    invariant every block in 0..2 * tile {
      every k in 0..lanes {
        are_congruent(
          sums[block][k],
          (old sums)[block][k]
            + tone_of(voices[..done], motions, pairs, from + block, block_size + k),
        )
      }
    }

    first = Int(voice.first) + from
    pairs.prefetch(first + stretch)
    add_sketch(motions[voice.motion], pairs[first..first + 2 * tile], edit sums)
  }
}

inline fn add_sketch(motion: Motion, states: [Pair], edit sums: Sketch) {
  require states.size == 2 * tile
  claim every block in 0..2 * tile {
    has_points(motion, states[block], (old sums)[block], sums[block], lanes)
  }

  for block in 0..2 * tile { add_points(motion, states[block], edit sums[block]) }
}

inline fn add_points(motion: Motion, pair: Pair, edit sums: [i32; lanes]) {
  claim has_points(motion, pair, old sums, sums, lanes)

  state = spread(pair)
  for k in 0..lanes {
    prove motion.tone(point_of(pair), block_size + k)
      == entry(state, k).dot(entry(motion.sketch, k))
    sums[k] = sums[k] +% wave(state, motion.sketch, k)
  }
}

spec fn has_points(
  motion: Motion,
  pair: Pair,
  before: [i32; lanes],
  after: [i32; lanes],
  done: Int,
) -> Bool {
  every k in 0..lanes {
    if k < done {
      are_congruent(after[k], before[k] + motion.tone(point_of(pair), block_size + k))
    } else {
      after[k] == before[k]
    }
  }
}

simd fn peak_of(samples: Samples) -> Size {
  claim every sample in samples { -result <= sample <= result }
  claim result == 0 or any sample in samples { Int(sample).abs() == result }

  var low = i32(0), high = i32(0)
  for sample in samples { (low, high) = (min(low, sample), max(high, sample)) }

  max(-Int(low), Int(high))
}
