// Why a sketch and its doubt bound every sample, for the claims. None of this is built.
part of mixer

// The voices are a sketch of the first `count` partials. Their levels come to `sketched`, and every
// sample is within `doubt` of the line through the sketch's points.
spec fn Mixer.sketches(self, count: Int, sketched: Int, doubt: Int) -> Bool {
  0 <= count <= @partials.size and sketched >= 0 and doubt >= 0 and every block in 0..stretch {
    (every tap in 0..block_size { @is_sketched_at(count, sketched, doubt, block, tap) })
      and every tap in block_size..taps {
        -sketched * sketch_size <= 32 * @voices_tone(block, tap) <= sketched * sketch_size
      }
  }
}

spec fn Mixer.is_sketched_at(
  self,
  count: Int,
  sketched: Int,
  doubt: Int,
  block: Int,
  tap: Int,
) -> Bool {
  opaque

  if not 0 <= count <= @partials.size { return false }
  value = chord(@teeth, @partials[..count], @start + block, tap)
  point = block_size + ringing.point_before(tap)
  -(sketched + doubt) <= value <= sketched + doubt
    and ringing.is_near(
      tap,
      value,
      @voices_tone(block, point),
      @voices_tone(block, point + 1),
      doubt,
    )
}

proof fn nothing_is_sketched(mixing: Mixer) {
  require mixing.voices_play([])
  claim mixing.sketches(0, 0, 0)

  prove every block in 0..stretch {
    every tap in 0..block_size { mixing.is_sketched_at(0, 0, 0, block, tap) }
  } by {
    point = block_size + ringing.point_before(tap)
    prove mixing.voices_tone(block, point) == 0 and mixing.voices_tone(block, point + 1) == 0
  }
}

proof fn leaving_out_adds_doubt(mixing: Mixer, index: Int, sketched: Int, doubt: Int) {
  require 0 <= index < mixing.strands.size, mixing.sketches(index, sketched, doubt)

  spec more = doubt + mixing.strands[index].level
  claim mixing.sketches(index + 1, sketched, more)

  prove every block in 0..stretch {
    every tap in 0..block_size { mixing.is_sketched_at(index + 1, sketched, more, block, tap) }
  } by {
    prove mixing.is_sketched_at(index, sketched, doubt, block, tap)
    partial_is_near(
      mixing.teeth,
      mixing.partials[index],
      mixing.strands[index],
      mixing.start,
      block,
      tap,
    )
  }
}

proof fn sketching_adds_doubt(before: Mixer, after: Mixer, index: Int, sketched: Int, doubt: Int) {
  require 0 <= index < before.strands.size, before.sketches(index, sketched, doubt)
  require after.has_gained(before, before.partials[index])

  spec strand = before.strands[index]
  spec more = doubt + Int(strand.level) * strand.sketch_error / whole_error + 2
  claim after.sketches(index + 1, sketched + strand.level, more)

  (teeth, partial, start) = (before.teeth, before.partials[index], before.start)
  prove before.partials[..index + 1] == before.partials[..index] + [partial]
  prove every block in 0..stretch {
    every tap in 0..block_size {
      after.is_sketched_at(index + 1, sketched + strand.level, more, block, tap)
    }
  } by {
    point = block_size + ringing.point_before(tap)
    (low, high) =
      (partial.tone(teeth, start + block, point), partial.tone(teeth, start + block, point + 1))
    partial_is_near(teeth, partial, strand, start, block, tap)
    prove after.voices_tone(block, point) == before.voices_tone(block, point) + low
    prove after.voices_tone(block, point + 1) == before.voices_tone(block, point + 1) + high
    between_adds(
      tap,
      before.voices_tone(block, point),
      before.voices_tone(block, point + 1),
      low,
      high,
    )
  }

  prove every block in 0..stretch {
    every tap in block_size..taps {
      limit = Int(strand.level) * sketch_size
      -limit <= 32 * partial.tone(teeth, start + block, tap) <= limit
    }
  } by {
    pair = partial.state(teeth, start + block).heard()
    ringing.sketch_is_bounded(
      teeth.motions[teeth.modes[partial.mode].free],
      pair,
      strand.level,
      tap,
    )
  }
}

proof fn partial_is_near(
  teeth: Ringing,
  partial: Partial,
  strand: Strand,
  start: Int,
  block: Int,
  tap: Int,
) {
  require strand.is_ready(teeth, partial, start), 0 <= block < stretch, 0 <= tap < block_size

  spec time = start + block
  spec point = block_size + ringing.point_before(tap)
  claim -Int(strand.level) <= partial.tone(teeth, time, tap) <= strand.level
  claim ringing.is_near(
    tap,
    partial.tone(teeth, time, tap),
    partial.tone(teeth, time, point),
    partial.tone(teeth, time, point + 1),
    Int(strand.level) * strand.sketch_error / whole_error + 2,
  )

  mode = teeth.modes[partial.mode]
  moving = teeth.motions[if time < partial.pluck.touched { mode.free } else { mode.damped }]
  pair = partial.state(teeth, time).heard()
  ringing.sample_is_bounded(moving, pair, strand.level, tap)
  ringing.sketch_is_near(moving, pair, strand.level, strand.sketch_error, tap)
}

proof fn between_adds(tap: Int, a: Int, b: Int, more_a: Int, more_b: Int) {
  claim ringing.between(tap, a + more_a, b + more_b)
    == ringing.between(tap, a, b) + ringing.between(tap, more_a, more_b)
}

proof fn quiet_sketch_is_quiet(
  mixing: Mixer,
  sketched: Int,
  doubt: Int,
  known: Int,
  block: Int,
  tap: Int,
) {
  require 0 <= block < stretch, 0 <= tap < block_size
  require mixing.is_sketched_at(mixing.partials.size, sketched, doubt, block, tap)

  spec point = block_size + ringing.point_before(tap)
  spec limit = 2 * (known - doubt) + 1

  require sketched + doubt <= known
    or (-limit <= mixing.voices_tone(block, point) <= limit
      and -limit <= mixing.voices_tone(block, point + 1) <= limit)

  claim -known <= chord(mixing.teeth, mixing.partials, mixing.start + block, tap) <= known
}
