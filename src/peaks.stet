// Finds the loudest sample exactly, while mixing very little of the sound.
//
// A stretch is first sketched: only its louder modes, and only at a third as many points. All that
// the sketch leaves out has a limit, so a tile only has to be mixed if it might hold a new peak.
part of mixer

// Returns the stretch's largest sample, ignoring the sign, or `known` if that's larger.
pub fn Mixer.peak(edit self, known: Size, edit samples: Samples) -> Size {
  proved require @has_arrived()
  claim @is_where(old self)

  tiles = @tiles_that_might_pass(known)
  if tiles == 0 { return known }
  @mix(edit samples, tiles)
  max(known, peak_of(samples))
}

fn Mixer.tiles_that_might_pass(edit self, known: Size) -> Tiles {
  claim @is_where(old self)

  @clear_voices()

  // Any choice here gives the same peak. This one balances the sketch's time against the mixing's.
  quiet = known / (@strands.size + 1)
  var sketched = 0, doubt = 0
  for index in 0..@strands.size {
    invariant @is_where(old self)

    (level, error) = (Int(@strands[index].level), Int(@strands[index].sketch_error))
    if level < quiet or error >= whole_error / 2 {
      doubt += level
    } else {
      @add_voices(index)
      sketched += level
      doubt += level * error / whole_error + 3  // for rounding this, the sample and the sketch
    }
  }

  if sketched + doubt <= known { return 0 }
  if doubt >= known { return all_tiles }
  passing_tiles(@listed, @stepped, @scratch, @teeth, known - doubt)
}

// Returns the tiles in which the sketch of these voices goes above `limit`.
simd fn passing_tiles(
  listed: [Voice],
  stepped: [Voice],
  scratch: [Pair],
  teeth: Ringing,
  limit: Size,
) -> Tiles {
  var tiles: Tiles = 0
  for block in 0..stretch by 2 * tile {
    var sums = [[i32(0); lanes]; 2 * tile]
    add_sketches(listed, teeth.motions, teeth.pairs[block..], edit sums)
    add_sketches(stepped, teeth.motions, scratch[min(block, scratch.size)..], edit sums)
    for half in 0..2 {
      var highs = [i32(0); lanes], lows = [i32(0); lanes]
      for at in 0..tile {
        for k in 0..lanes {
          highs[k] = max(highs[k], sums[half * tile + at][k])
          lows[k] = min(lows[k], sums[half * tile + at][k])
        }
      }

      var high = i32(0), low = i32(0)
      for k in 0..lanes { (low, high) = (min(low, lows[k]), max(high, highs[k])) }
      if max(Int(high), -Int(low)) >> sketch_extra_bits > limit {
        tiles |= u8(1) << (block / tile + half)
      }
    }
  }

  tiles
}

// A sketch's table has few enough bits that the largest comb can't make these sums wrap.
inline fn add_sketches(
  voices: [Voice],
  motions: [Motion],
  pairs: [Pair],
  edit sums: [[i32; lanes]; 2 * tile],
) {
  for voice in voices {
    sketch = motions[voice.motion].sketch
    states = pairs[Int(voice.first)..Int(voice.first) + 2 * tile]
    pairs.prefetch(Int(voice.first) + stretch)
    for block in 0..2 * tile {
      state = spread(states[block])
      for k in 0..lanes { sums[block][k] = sums[block][k] +% wave(state, sketch, k) }
    }
  }
}

simd fn peak_of(samples: Samples) -> Size {
  var low = i32(0), high = i32(0)
  for sample in samples { (low, high) = (min(low, sample), max(high, sample)) }
  max(-Int(low), Int(high))
}
