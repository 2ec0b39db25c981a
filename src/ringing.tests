// The plain version: one tooth's sound in floating point, as a share of a pluck. It drops nothing.
// Times are in seconds since the pluck, and `damped` is how many of them a pin has been touching
// it.
fn plain_sample(tooth: Tooth, lift: Int, time: F64, damped: F64) -> F64 {
  var total = 0.0
  for (ratio, level, faster) in [(1.0, 0.75, 1.0), (6.267, 0.2, 5.0), (17.55, 0.05, 20.0)] {
    hertz = 440.0 * F64(2).pow(F64(tooth.pitch - 69) / 12.0) * ratio
    ring = F64(tooth.ring) / 1000.0 / faster
    decibels = 60.0 * ((time - damped) / ring + damped / min(ring, F64(lift) / 1000.0))
    if hertz <= 20_000.0 {
      total += level * F64(10).pow(-decibels / 20.0) * (tau * hertz * time).sin()
    }
  }

  total
}

type Which = Int where 0 <= it < 2
type Action = pluck(Which) | damp(Which) | wait

test "it matches the plain version to within 70 dB of a pluck" (
  teeth: [Tooth; 2],
  lift: Milliseconds,
  actions: [Action; 12],
) {
  var ringing = Ringing(copy teeth[..], lift)
  var plucked_at: [Int?; 2] = [none, none], damped_at: [Int?; 2] = [none, none]
  for millisecond, action in actions {
    start = millisecond * 48
    match action {
      :pluck(tooth) => {
        ringing.pluck(tooth)
        (plucked_at[tooth], damped_at[tooth]) = (start, none)
      }
      :damp(tooth) => {
        ringing.damp(tooth)
        damped_at[tooth] = damped_at[tooth] else start
      }
      :wait => {}
    }

    for offset, sample in ringing.next_block() {
      now = start + offset
      var expected = 0.0
      for index, tooth in teeth {
        since = now - (plucked_at[index] else continue)
        damped = now - (damped_at[index] else now)
        expected += plain_sample(tooth, lift, F64(since) / 48_000.0, F64(damped) / 48_000.0)
      }

      expect (F64(sample) / F64(pluck_level) - expected).abs() < 0.0003
    }
  }
}

test "a long note stays in tune, and is only dropped once it can't be heard" {
  tooth = Tooth { pitch: each(12, 69, 131), ring: each(3000, 60_000) }
  var ringing = Ringing([tooth], 80), millisecond = 0
  ringing.pluck(0)
  while not ringing.is_silent() {
    block = ringing.next_block()
    if millisecond % 37 == 0 {
      expected = plain_sample(tooth, 80, F64(millisecond * 48 + 7) / 48_000.0, 0.0)
      expect (F64(block[7]) / F64(pluck_level) - expected).abs() < 0.0003
    }

    millisecond += 1
  }

  // It has faded by between 84 and 90 dB.
  expect tooth.ring * 84 / 60 < millisecond < tooth.ring * 90 / 60
  expect ringing.next_block() == [i32(0); 48]
}

test "only the modes that can be heard are rung" {
  var ringing = Ringing(List.filled(100, Tooth { pitch: 60, ring: 100 }), 80)
  ringing.pluck(7)
  ringing.pluck(7)
  expect ringing.audible_modes == [21, 22, 23]
  for _ in 0..50 { _ = ringing.next_block() }
  expect ringing.audible_modes == [21]
}

test "the largest comb doesn't overflow when every tooth is plucked in unison" {
  tooth = Tooth { pitch: 72, ring: 60_000 }
  var alone = Ringing([tooth], 80), together = Ringing(List.filled(comb.max_teeth, tooth), 80)
  alone.pluck(0)
  for index in 0..comb.max_teeth { together.pluck(index) }
  for _ in 0..10 {
    expect together.next_block().map(sample => Int(sample))
      == alone.next_block().map(sample => Int(sample) * comb.max_teeth)
  }
}
