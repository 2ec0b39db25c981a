import math { tau }
import sim
import ./comb { Milliseconds, Tooth }
import ./plain
import ./ringing { pluck_level }
import ./score { Score }

// One tooth's sound in floating point, as a share of a pluck. It drops nothing.
// Times are in seconds since the pluck, and `damped` is how many of them a pin has been touching
// it.
fn float_sample(tooth: Tooth, lift: Int, time: F64, damped: F64) -> F64 {
  var total = 0.0
  for (ratio, level, faster) in [(1.0, 0.75, 1.0), (6.267, 0.2, 5.0), (17.55, 0.05, 20.0)] {
    hertz = 440.0 * F64(2).pow(F64(tooth.pitch - 69) / 12.0) * ratio
    ring = F64(tooth.ring) / 1000.0 / faster
    decibels = 60.0 * ((time - damped) / ring + damped / min(ring, F64(lift) / 1000.0))
    if hertz <= 20_000.0 {
      total += level * F64(10).pow(-decibels / 20.0) * (tau * hertz * time).sin()
    }
  }

  total
}

fn ringing_of(teeth: [Tooth], lift: Milliseconds) -> Ringing {
  Ringing.of_teeth(teeth, teeth.map(_ => true), lift)
}

fn mixed(teeth: Ringing, plucks: [Pluck], start: Size) -> Samples {
  var mixing = Mixer(teeth, plucks), samples = [i32(0); stretch_size]
  mixing.go_to(start)
  mixing.mix(edit samples)
  samples
}

type Which = Int where 0 <= it < 2
type Action = pluck(Which) | damp(Which) | wait

test "it matches a floating-point model to within 70 dB of a pluck" (
  teeth: [Tooth; 2],
  lift: Milliseconds,
  actions: [Action; 12],
) {
  var plucks = List<Pluck>(), expected = List<F64>()
  var plucked_at: [Int?; 2] = [none, none], damped_at: [Int?; 2] = [none, none]
  for millisecond, action in actions {
    start = millisecond * 48
    match action {
      :pluck(tooth) => {
        if edit plucks.last_where(pluck => pluck.tooth == tooth) is some(last) {
          last.ended = millisecond
        }

        plucks.push(Pluck { tooth, at: millisecond })
        (plucked_at[tooth], damped_at[tooth]) = (start, none)
      }
      :damp(tooth) => {
        if edit plucks.last_where(pluck => pluck.tooth == tooth) is some(last) {
          last.touched = min(last.touched, millisecond)
        }

        damped_at[tooth] = damped_at[tooth] else start
      }
      :wait => {}
    }

    for now in start..start + 48 {
      var total = 0.0
      for index, tooth in teeth {
        since = now - (plucked_at[index] else continue)
        damped = now - (damped_at[index] else now)
        total += float_sample(tooth, lift, F64(since) / 48_000.0, F64(damped) / 48_000.0)
      }

      expected.push(total)
    }
  }

  samples = mixed(ringing_of(teeth, lift), plucks, 0)
  for now, total in expected {
    expect (F64(samples[now]) / F64(pluck_level) - total).abs() < 0.0003
  }
}

test "a long note stays in tune, and is only dropped once it can't be heard" {
  tooth = Tooth { pitch: each(12, 69, 131), ring: each(3000, 60_000) }
  (teeth, plucks) = (ringing_of([tooth], 80), [Pluck { tooth: 0, at: 0 }])
  life = teeth.life(0, not_yet)
  for millisecond in 0..life by 37 {
    expected = float_sample(tooth, 80, F64(millisecond * 48 + 7) / 48_000.0, 0.0)
    expect (F64(mixed(teeth, plucks, millisecond)[7]) / F64(pluck_level) - expected).abs() < 0.0003
  }

  // It has faded by between 84 and 90 dB.
  expect tooth.ring * 84 / 60 < life < tooth.ring * 90 / 60
  expect mixed(teeth, plucks, life).all(sample => sample == 0)
}

test "only the modes that can be heard are rung" {
  teeth = ringing_of(List.filled(100, Tooth { pitch: 60, ring: 100 }), 80)
  plucks = [Pluck { tooth: 7, at: 0, ended: 0 }, Pluck { tooth: 7, at: 0 }]
  var mixing = Mixer(teeth, plucks)
  mixing.go_to(0)
  expect mixing.strands.map(strand => strand.mode).sorted() == [0, 1, 2]
  mixing.go_to(50)
  expect mixing.strands.map(strand => strand.mode) == [0]
}

test "the largest comb doesn't overflow when every tooth is plucked in unison" {
  teeth = ringing_of(List.filled(comb.max_teeth, Tooth { pitch: 72, ring: 60_000 }), 80)
  plucks = List.filled_by(comb.max_teeth, tooth => Pluck { tooth, at: 0 })
  expect mixed(teeth, plucks, 0).map(sample => Int(sample))
    == mixed(teeth, plucks[..1], 0).map(sample => Int(sample) * comb.max_teeth)
}

test "any stretch is exactly the plain version's, whether its states are listed or not" (
  _seed: u64,
) {
  barrel = plain.any_cylinder()
  expected = plain.mixed(barrel, 1)
  teeth = Ringing(barrel, 1, sim.one_of([0, 300, 1 << 20]))
  var playing = Score(barrel, 1), samples = [i32(0); stretch_size], end = 0
  while playing.next(teeth) is some(passage) {
    expect passage.from == end
    end = passage.to
    var mixing = Mixer(teeth, passage.plucks)
    for start in passage.from..passage.to by stretch {
      mixing.go_to(start)
      if Sim.below(3) == 0 { continue }
      mixing.mix(edit samples)
      for k, sample in samples {
        expect sample == (expected.get(start * block_size + k) else 0)
      }
    }
  }

  expect end * block_size == expected.size
}

// Skipping a tile is only right if it has nothing louder. That's closest to false when the peak so
// far is just under the tile's own.
fn expect_no_peak_is_missed(teeth: Ringing, plucks: [Pluck], from: Size, to: Size) {
  var mixing = Mixer(teeth, plucks), samples = [i32(0); stretch_size]
  for start in from..to by stretch {
    mixing.go_to(start)
    mixing.mix(edit samples)
    peaks = samples.chunks(tile * block_size).map(blocks => plain.peak(blocks.map(n => Int(n))))
    for index, peak in peaks {
      expect peak == 0 or (mixing.tiles_that_might_pass(peak - 1) >> index) & 1 == 1
    }

    loudest = plain.peak(peaks)
    expect mixing.peak(max(loudest - 1, 0), edit samples) == loudest
    expect mixing.peak(loudest + 1, edit samples) == loudest + 1
  }
}

test "the sketch never hides a peak" (_seed: u64) {
  barrel = plain.any_cylinder()
  teeth = Ringing(barrel, 1, sim.one_of([0, 1 << 20]))
  var playing = Score(barrel, 1)
  while playing.next(teeth) is some(passage) {
    expect_no_peak_is_missed(teeth, passage.plucks, passage.from, passage.to)
  }
}

test "the sketch never hides the peak of one tooth, at any pitch" {
  for pitch in 12..=131 {
    for (ring, lift) in [(1, 80), (60, 1), (3000, 80)] {
      plucks: List<Pluck> = [Pluck { tooth: 0, at: 7, touched: 104 }]
      teeth = ringing_of([Tooth { pitch, ring }], lift)
      expect_no_peak_is_missed(teeth, plucks, 0, 3 * stretch)
    }
  }
}

test "the sketch doesn't overflow when the largest comb is plucked in unison" {
  teeth = ringing_of(List.filled(comb.max_teeth, Tooth { pitch: 36, ring: 60_000 }), 80)
  plucks = List.filled_by(comb.max_teeth, tooth => Pluck { tooth, at: 0 })
  expect_no_peak_is_missed(teeth, plucks, 0, stretch)
}

test "no peak is missed when the largest comb is plucked twice in a stretch, too loud to sketch" {
  teeth = ringing_of(List.filled(comb.max_teeth, Tooth { pitch: 36, ring: 60_000 }), 80)
  first = List.filled_by(comb.max_teeth, tooth => Pluck { tooth, at: 0, touched: 20, ended: 30 })
  second = List.filled_by(comb.max_teeth, tooth => Pluck { tooth, at: 30 })
  expect_no_peak_is_missed(teeth, first + second, 0, stretch)
}
