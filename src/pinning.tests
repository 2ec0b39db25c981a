import sim
import ./plain_pinning { Plain, plain_fit, plain_places }

// At this tempo a beat is 100 ms, which is a lift of 40 ms and a recovery of 60 ms.
fn pinned(notes: Str, teeth: Str) -> Cylinder {
  pin(tune.parse("tempo 600\n{notes}"), comb.parse(teeth), 40)
}

fn divided(notes: Str, teeth: Str, divisions: Divisions) -> Cylinder {
  pin(tune.parse(notes), comb.parse(teeth), 80, divisions)
}

// Returns each pin's note, tooth and division.
fn holes_of(barrel: Cylinder) -> List<(Int, Int, Int)> {
  barrel.pins.map(placed => {
    (placed.note, placed.tooth, barrel.turn.division_at(placed.place) else panic("it's divided"))
  })
}

// Returns a tune and a comb, for a lift of 1 ms. A step of the tune is a few thirds or sevenths of
// a millisecond, so its notes are often exactly on time and its silences equal, but not once
// rounded.
fn any_tight_box() -> (Tune, Comb) {
  (tempo, step) = sim.one_of([(1800, 2016), (4200, 2016), (6300, 5040)])
  steps = 2 + Sim.below(sim.one_of([12, 40]))
  starts = List.filled_by(1 + Sim.below(6), _ => Sim.below(steps)).sorted()
  notes = starts.map(start => tune.Note { pitch: 60, start: start * step, line: 1 })
  teeth = List.filled_by(1 + Sim.below(2), _ => {
    comb.Tooth { pitch: 60, recovery: sim.one_of([9, 19, 49]) }
  })

  (Tune { tempo, length: steps * step, notes }, teeth)
}

test "each note is a pin or is listed, with the reason" {
  cylinder = pinned("C4+D4:1/2 C4:1/2 C4+E4:2", "E4 C4 recovery=60")
  expect cylinder.period == 300_000_000
  beat = 100 * cylinder.turn.per_ms
  expect cylinder.pins == [
    Pin { note: 0, tooth: 1, place: 0, at: 0 },
    Pin { note: 3, tooth: 1, place: beat, at: 100_000_000 },
    Pin { note: 4, tooth: 0, place: beat, at: 100_000_000 },
  ]

  expect cylinder.unplaceable
    == [Unplaceable { note: 1, reason: :no_tooth }, Unplaceable { note: 2, reason: :too_soon }]
}

test "the lift doesn't count toward the recovery" {
  expect pinned("C4 C4", "C4 recovery=60").pins.size == 2
  expect pinned("C4 C4", "C4 recovery=61").pins.size == 1
}

test "rounding doesn't cost a note that comes exactly on time" {
  expect pinned("-:1/7 C4 C4 C4", "C4 recovery=60").pins.size == 3
}

test "each duplicate keeps its own recovery time" {
  cylinder = pinned("C4 C4 C4 C4 -:4", "C4 recovery=260\nC4 recovery=60")
  expect cylinder.pins.map(each_pin => each_pin.tooth) == [0, 1, 1, 0]
}

test "the turn is lengthened if the last pin wouldn't let go in it" {
  expect pinned("C4 D4:1/10", "C4 D4").period == 140_000_000
}

test "the longest tune fits at the slowest tempo" {
  cylinder = pin(tune.parse("tempo 1\n-:999999 C4"), comb.parse("C4"), 60_000)
  expect cylinder.period == 1_000_000 * 60_000 * top_speed and cylinder.pins.size == 1
}

test "two notes that move onto one division need two teeth" {
  notes = "-:1/2 C4:1/2 C4:3"
  expect pin(tune.parse(notes), comb.parse("C4"), 80).unplaceable.is_empty()
  expect divided(notes, "C4", 4).unplaceable == [Unplaceable { note: 1, reason: :too_soon }]
  expect holes_of(divided(notes, "C4 C4", 4)) == [(0, 0, 1), (1, 1, 1)]
}

// A division is 125 ms. As written, each pair has time for its tooth.
test "a repeat that moves too close for its tooth is listed, even across the seam" {
  expect holes_of(divided("-:1/8 C4:2/5 C4:139/40", "C4", 16)) == [(0, 0, 1)]
  expect holes_of(divided("-:1/10 C4:37/10 C4:1/5", "C4 recovery=70", 16)) == [(1, 0, 15)]
}

test "a repeat that's too fast as written gets its pin if the divisions part it" {
  notes = "-:3/8 C4:1/4 C4:27/8"
  expect pin(tune.parse(notes), comb.parse("C4"), 80).pins.size == 1
  expect holes_of(divided(notes, "C4", 4)) == [(0, 0, 0), (1, 0, 1)]
}

// Three divisions are 200 ms, though neither one of them nor the turn is a whole nanosecond.
test "exactly enough time is enough, at every division and across the seam" {
  first = each(0..40)
  starts = [first, (first + 3) % 40].sorted()
  notes = starts.map(tenths => tune.Note { pitch: 60, start: tenths * 2016, line: 1 })
  song = Tune { tempo: 90, length: 4 * 20_160, notes }
  expect pin(song, comb.parse("C4 recovery=150"), 50, 40).pins.size == 2
  expect pin(song, comb.parse("C4 recovery=151"), 50, 40).pins.size == 1
}

test "with no time to spare, the pins are those of a plain version in exact fractions" (
  _seed: u64,
) {
  for _ in 0..20 {
    (song, teeth) = any_tight_box()
    divisions: Divisions? = sim.one_of([none, some(song.length / 1008), some(any_divisions())])
    barrel = pin(song, teeth, 1, divisions)
    for note, tooth in plain_fit(song, teeth, 1, divisions, none) {
      expect barrel.pins.first_where(placed => placed.note == note)?.tooth == tooth
    }
  }
}

test "the pins on divisions are those of a plain version, and so are the reasons" (_seed: u64) {
  divisions = any_divisions()
  (song, barrel, _) = any_box(divisions)
  Plain { places, turn, ms } = plain_places(song, barrel.lift, divisions)
  var holes = List<(Int, Int, Int)>(), listed = List<Unplaceable>()
  for note, choice in plain_fit(song, barrel.comb, barrel.lift, divisions, none) {
    if choice is some(tooth) {
      holes.push((note, tooth, places[note] / (turn / divisions)))
    } else {
      has_tooth = barrel.comb.map(tooth => tooth.pitch).has(song.notes[note].pitch)
      listed.push(Unplaceable { note, reason: if has_tooth { :too_soon } else { :no_tooth } })
    }
  }

  expect holes_of(barrel) == holes and barrel.unplaceable == listed
  expect barrel.period == pin(song, barrel.comb, barrel.lift).period
  for placed in barrel.pins {
    expect placed.at == i128(places[placed.note]) * top_speed / ms
  }
}
