import ./comb { Milliseconds }
import ./tune { Tempo }

// Returns the gap on a turn of 60 beats, in ticks.
fn gap_in_ticks(given: Sizes, tempo: Tempo, recovery: Milliseconds) -> F64 {
  face = Surface { sizes: given, turn: Turn(tune.parse("tempo {tempo}\nC4:60"), 80) }
  F64(face.gap(Tooth { pitch: 60, recovery })) / F64(face.turn.per_tick)
}

// This cylinder is 157.080 mm around, so half a beat is 1.309 mm.
const snug = Sizes { diameter: 50, spacing: 2, hole: 1.169, wall: 0.1, error: 0.02 }

test "a gap has room for the hole, the wall and twice the error" {
  expect gap_in_ticks(snug, each(70, 90, 120), 100) == 10_080.0
}

test "a gap has room for the lift, the recovery and twice the error" {
  // The lift and recovery take a beat, and twice the error is a quarter of one.
  loose = Sizes { diameter: 100, spacing: 2, hole: 0.05, wall: 0.001, error: 0.654 }
  expect 25_195.0 < gap_in_ticks(loose, 120, 420) < 25_200.0
}
