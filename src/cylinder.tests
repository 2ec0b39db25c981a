import sim

// At this tempo a beat is 100 ms, which is a lift of 40 ms and a recovery of 60 ms.
fn pinned(notes: Str, teeth: Str) -> Cylinder {
  pin(tune.parse("tempo 600\n{notes}"), comb.parse(teeth), 40)
}

test "each note is a pin or is listed, with the reason" {
  cylinder = pinned("C4+D4:1/2 C4:1/2 C4+E4:2", "E4 C4 recovery=60")
  expect cylinder.circumference == 300_000_000
  beat = 100 * cylinder.turn.per_ms
  expect cylinder.pins == [
    Pin { note: 0, tooth: 1, place: 0, at: 0 },
    Pin { note: 3, tooth: 1, place: beat, at: 100_000_000 },
    Pin { note: 4, tooth: 0, place: beat, at: 100_000_000 },
  ]

  expect cylinder.unplaceable
    == [Unplaceable { note: 1, reason: :no_tooth }, Unplaceable { note: 2, reason: :too_soon }]
}

test "the lift doesn't count toward the recovery" {
  expect pinned("C4 C4", "C4 recovery=60").pins.size == 2
  expect pinned("C4 C4", "C4 recovery=61").pins.size == 1
}

test "rounding doesn't cost a note that comes exactly on time" {
  expect pinned("-:1/7 C4 C4 C4", "C4 recovery=60").pins.size == 3
}

test "each duplicate keeps its own recovery time" {
  cylinder = pinned("C4 C4 C4 C4 -:4", "C4 recovery=260\nC4 recovery=60")
  expect cylinder.pins.map(each_pin => each_pin.tooth) == [0, 1, 1, 0]
}

test "the turn is lengthened if the last pin wouldn't let go in it" {
  expect pinned("C4 D4:1/10", "C4 D4").circumference == 140_000_000
}

test "the longest tune fits at the slowest tempo" {
  cylinder = pin(tune.parse("tempo 1\n-:999999 C4"), comb.parse("C4"), 60_000)
  expect cylinder.circumference == 1_000_000 * 60_000 * top_speed and cylinder.pins.size == 1
}

fn sized(diameter: Diameter, hole: sizes.Hole) -> Sizes {
  Sizes { diameter, spacing: 50, hole, wall: 0.1, error: 0.02 }
}

fn fitted(notes: Str, teeth: Str, given: Sizes) -> Cylinder {
  song = tune.parse(notes)
  fit(song, pin(song, comb.parse(teeth), 80), given)
}

// Half a beat is 1.309 mm. At most of these tempos it isn't a whole number of nanoseconds.
test "exactly enough room is enough, at any tempo and across the seam" {
  notes = each("C5:1/2 C5:119/2", "C5:119/2 C5:1/2", "-:1/7 C5:1/2 C5:1/2 C5:412/7")
  song = "tempo {each(70, 90, 110, 120, 130)}\n{notes}"
  expect fitted(song, "C5", sized(50, 1.169)).unplaceable.is_empty()
  expect fitted(song, "C5", sized(50, 1.17)).unplaceable.map(missed => missed.reason)
    == [:too_small]

  // It's still enough when another tooth's pins have to be shared again.
  expect fitted("{song}\nvoice\nE5:2/5 E5:2/5", "C5 E5 recovery=1", sized(50, 1.169)).pins.size
    == tune.parse(song).notes.size + 1
}

// The lift and recovery take nine tenths of the turn, which leaves 1.570 mm for twice the error.
test "a lone pin needs room from itself" {
  given = Sizes { diameter: 5, spacing: 50, hole: 1, wall: 10, error: 0.785 }
  expect fitted("C5", "C5 recovery=370", given).pins.size == 1
  expect fitted("C5", "C5 recovery=370", Sizes { ..given, error: 0.786 }).pins.is_empty()
}

test "a note keeps the reason that it has without sizes, or takes the room that another left" {
  // The third note is too soon after the second, which the cylinder is too small for.
  notes = "C5:1/2 C5:1/4 C5:1/8 C5+D5:473/8"
  expect fitted(notes, "C5", sized(50, 1.5)).pins.map(each_pin => each_pin.note) == [0, 2]
  expect fitted(notes, "C5", sized(50, 1.5)).unplaceable == [
    Unplaceable { note: 1, reason: :too_small },
    Unplaceable { note: 3, reason: :too_small },
    Unplaceable { note: 4, reason: :no_tooth },
  ]

  expect fitted(notes, "C5", sized(50, 3)).unplaceable[1]
    == Unplaceable { note: 2, reason: :too_soon }
}

// The silences are exactly equal, though they aren't in whole nanoseconds.
test "of two equal silences, placing starts from the one that ends first, with sizes or without" {
  notes = "tempo 90\n- C5:2 C5"
  tight = Sizes { ..sized(5, 1), wall: 7.1 }
  expect fitted(notes, "C5 C5", tight).pins == fitted(notes, "C5 C5", sized(50, 8)).pins
  expect fitted(notes, "C5", tight).pins.map(each_pin => each_pin.note) == [0]
  (song, slow) = (tune.parse(notes), comb.parse("C5 recovery=2000"))
  barrel = pin(song, slow, 80, each(none, 4))
  expect barrel.pins.map(each_pin => each_pin.note) == [0]
}

// Returns a crowded tune, its pins without sizes, and sizes that may or may not fit them.
fn any_box(divisions: Divisions?) -> (Tune, Cylinder, Sizes) {
  step = sim.one_of([20_160, 6720, 2880, 1 + Sim.below(20_160)])
  steps = 1 + Sim.below(sim.one_of([6, 60, 600]))
  starts = List.filled_by(1 + Sim.below(12), _ => Sim.below(steps)).sorted()
  song = Tune {
    tempo: sim.one_of([90, 120, 10_000, 1 + Sim.below(600)]),
    length: steps * step,
    notes: starts.map(start => tune.Note {
      pitch: 60 + Sim.below(2),
      start: start * step,
      line: 1,
    }),
  }

  teeth = List.filled_by(1 + Sim.below(4), _ => {
    comb.Tooth { pitch: 60 + Sim.below(2), recovery: 1 + Sim.below(sim.one_of([5, 500])) }
  })

  hole = 50 + Sim.below(sim.one_of([1000, 9951]))
  least = max(5000, 5 * hole)
  given = Sizes {
    diameter: Millimeters.units(least + Sim.below(sim.one_of([1000, 50_000, 1_000_001 - least]))),
    spacing: 50,
    hole: Millimeters.units(hole),
    wall: Millimeters.units(1 + Sim.below(sim.one_of([200, 10_000]))),
    error: Millimeters.units(1 + Sim.below(sim.one_of([30, 1000]))),
  }

  lift = 1 + Sim.below(100)
  (song, pin(song, teeth, lift, divisions), given)
}

fn any_divisions() -> Divisions { 2 + Sim.below(sim.one_of([6, 60, 1000])) }

// The notes' places and the turn, in fractions of the tests' own: a tick is 60,000 units for each
// division, and a millisecond is the ticks in a minute for each.
data Plain { places: List<Int>, turn: Int, ms: Int }

// With divisions, it tries every one of them for each note.
fn plain_places(song: Tune, lift: Int, divisions: Divisions?) -> Plain {
  count = divisions else 1
  (tick, ms) = (60_000 * count, song.tempo * 20_160 * count)
  written = song.notes.map(note => note.start * tick)
  turn = max(song.length * tick, written[written.size - 1] + lift * ms)
  if divisions is none { return Plain { places: written, turn, ms } }
  stops = List.filled_by(count, n => n * (turn / count)).filter(stop => stop + lift * ms <= turn)
  places = written.map(at => {
    stops.min_by(stop => ((stop - at).abs(), -stop)) else panic("division 0 has room")
  })

  Plain { places, turn, ms }
}

// Returns where the longest silence between these places ends, or the earliest of several.
fn plain_start(places: [Int], turn: Int) -> Int {
  places.min_by(end => {
    silence = places.map(other => turn - (other - end).floor_mod(turn)).min() else turn
    (-silence, end)
  }) else 0
}

// The tickets' rules. Each pitch goes around from the end of its longest silence, and a note gets
// the most rested tooth that's clear of every pin so far.
fn plain_fit(
  song: Tune,
  teeth: Comb,
  lift: Int,
  divisions: Divisions?,
  given: Sizes?,
) -> List<Size?> {
  Plain { places, turn, ms } = plain_places(song, lift, divisions)
  var chosen = List<Size?>.filled(places.size, none), done = List<Int>()
  notes = List.filled_by(places.size, note => note)
  order = notes.sorted_by(note => {
    alike = notes.filter(other => song.notes[other].pitch == song.notes[note].pitch)
    (places[note] - plain_start(alike.map(other => places[other]), turn)).floor_mod(turn)
  })

  for note in order {
    var best: (Int, Size)? = none
    for number, tooth in teeth {
      if tooth.pitch != song.notes[note].pitch { continue }
      since = done
        .filter(other => chosen[other] == number)
        .map(other => (places[note] - places[other]).floor_mod(turn))
      nearest = since.map(apart => min(apart, turn - apart)).min() else turn
      if nearest < (lift + tooth.recovery) * ms { continue }
      if given is some(real) {
        around = i128(real.circumference().units)
        left = around * nearest - i128(2 * real.error.units) * turn
        if left < i128((real.hole + real.wall).units) * turn { continue }
        if left < around * (lift + tooth.recovery) * ms { continue }
      }

      rested = since.min() else turn
      if rested > (best?.0 else -1) { best = (rested, number) }
    }

    chosen[note] = best?.1
    done.push(note)
  }

  chosen
}

// Returns a tune and a comb, for a lift of 1 ms. A step of the tune is a few thirds or sevenths of
// a millisecond, so its notes are often exactly on time and its silences equal, but not once
// rounded.
fn any_tight_box() -> (Tune, Comb) {
  (tempo, step) = sim.one_of([(1800, 2016), (4200, 2016), (6300, 5040)])
  steps = 2 + Sim.below(sim.one_of([12, 40]))
  starts = List.filled_by(1 + Sim.below(6), _ => Sim.below(steps)).sorted()
  notes = starts.map(start => tune.Note { pitch: 60, start: start * step, line: 1 })
  teeth = List.filled_by(1 + Sim.below(2), _ => {
    comb.Tooth { pitch: 60, recovery: sim.one_of([9, 19, 49]) }
  })

  (Tune { tempo, length: steps * step, notes }, teeth)
}

test "with no time to spare, the pins are those of a plain version in exact fractions" (
  _seed: u64,
) {
  for _ in 0..20 {
    (song, teeth) = any_tight_box()
    divisions: Divisions? = sim.one_of([none, some(song.length / 1008), some(any_divisions())])
    barrel = pin(song, teeth, 1, divisions)
    for note, tooth in plain_fit(song, teeth, 1, divisions, none) {
      expect barrel.pins.first_where(placed => placed.note == note)?.tooth == tooth
    }
  }
}

test "the pins that fit are those of a plain version, and so are the reasons" (_seed: u64) {
  (song, unsized, given) = any_box(each(none, any_divisions()))
  expected = plain_fit(song, unsized.comb, unsized.lift, unsized.turn.divisions, given)
  barrel = fit(song, unsized, given)
  expect barrel.circumference == unsized.circumference
  for note, tooth in expected {
    expect barrel.pins.first_where(placed => placed.note == note)?.tooth == tooth
    reason = unsized.unplaceable.first_where(missed => missed.note == note)?.reason else :too_small
    expect barrel.unplaceable.filter(missed => missed.note == note).map(missed => missed.reason)
      == if tooth is none { [reason] } else { [] }
  }
}

test "the pins are as they are without sizes from the smallest diameter up, and not below" (
  _seed: u64,
) {
  (song, unsized, given) = any_box(each(none, any_divisions()))
  smallest = smallest_diameter(unsized, given)
  teeth = List.filled_by(song.notes.size, note => {
    unsized.pins.first_where(placed => placed.note == note)?.tooth
  })

  least = smallest?.units else 1_000_100
  thinnest = max(5000, 5 * given.hole.units)
  expect least % 100 == 0 and least >= thinnest
  steps = [thinnest.round_up(100), least - 100, least]
  for micrometers in steps[..] + [least + 1, least + Sim.below(9999), 1_000_000] {
    if micrometers < thinnest { continue }
    diameter = Diameter.of(Millimeters.units(micrometers)) else continue
    tried = Sizes { ..given, diameter }
    is_large_enough = micrometers >= least
    expect (fit(song, unsized, tried).pins == unsized.pins) == is_large_enough
    expect (plain_fit(song, unsized.comb, unsized.lift, unsized.turn.divisions, tried) == teeth)
      == is_large_enough
  }
}

test "the smallest diameter may be the first or the last that's allowed" {
  song = tune.parse("C5:1 C5:3140")
  unsized = pin(song, comb.parse("C5"), 80)
  expect smallest_diameter(unsized, sized(50, 0.86)) == 999.9
  expect smallest_diameter(unsized, sized(50, 0.861)) is none

  tight = tune.parse("C5:1 C5:14275/4")
  expect smallest_diameter(pin(tight, comb.parse("C5"), 80), sized(50, 0.74)) == 1000
  expect smallest_diameter(pin(song, comb.parse("D5"), 80), sized(50, 1)) == 5
  expect smallest_diameter(pin(song, comb.parse("D5"), 80), sized(50, 10)) == 50
}

fn divided(notes: Str, teeth: Str, divisions: Divisions) -> Cylinder {
  pin(tune.parse(notes), comb.parse(teeth), 80, divisions)
}

// Returns each pin's note, tooth and division.
fn holes_of(barrel: Cylinder) -> List<(Int, Int, Int)> {
  barrel.pins.map(placed => {
    (placed.note, placed.tooth, barrel.turn.division_at(placed.place) else panic("it's divided"))
  })
}

test "two notes that move onto one division need two teeth" {
  notes = "-:1/2 C4:1/2 C4:3"
  expect pin(tune.parse(notes), comb.parse("C4"), 80).unplaceable.is_empty()
  expect divided(notes, "C4", 4).unplaceable == [Unplaceable { note: 1, reason: :too_soon }]
  expect holes_of(divided(notes, "C4 C4", 4)) == [(0, 0, 1), (1, 1, 1)]
}

// A division is 125 ms. As written, each pair has time for its tooth.
test "a repeat that moves too close for its tooth is listed, even across the seam" {
  expect holes_of(divided("-:1/8 C4:2/5 C4:139/40", "C4", 16)) == [(0, 0, 1)]
  expect holes_of(divided("-:1/10 C4:37/10 C4:1/5", "C4 recovery=70", 16)) == [(1, 0, 15)]
}

test "a repeat that's too fast as written gets its pin if the divisions part it" {
  notes = "-:3/8 C4:1/4 C4:27/8"
  expect pin(tune.parse(notes), comb.parse("C4"), 80).pins.size == 1
  expect holes_of(divided(notes, "C4", 4)) == [(0, 0, 0), (1, 0, 1)]
}

// Three divisions are 200 ms, though neither one of them nor the turn is a whole nanosecond.
test "exactly enough time is enough, at every division and across the seam" {
  first = each(0..40)
  starts = [first, (first + 3) % 40].sorted()
  notes = starts.map(tenths => tune.Note { pitch: 60, start: tenths * 2016, line: 1 })
  song = Tune { tempo: 90, length: 4 * 20_160, notes }
  expect pin(song, comb.parse("C4 recovery=150"), 50, 40).pins.size == 2
  expect pin(song, comb.parse("C4 recovery=151"), 50, 40).pins.size == 1
}

test "the pins on divisions are those of a plain version, and so are the reasons" (_seed: u64) {
  divisions = any_divisions()
  (song, barrel, _) = any_box(divisions)
  Plain { places, turn, ms } = plain_places(song, barrel.lift, divisions)
  var holes = List<(Int, Int, Int)>(), listed = List<Unplaceable>()
  for note, choice in plain_fit(song, barrel.comb, barrel.lift, divisions, none) {
    if choice is some(tooth) {
      holes.push((note, tooth, places[note] / (turn / divisions)))
    } else {
      has_tooth = barrel.comb.map(tooth => tooth.pitch).has(song.notes[note].pitch)
      listed.push(Unplaceable { note, reason: if has_tooth { :too_soon } else { :no_tooth } })
    }
  }

  expect holes_of(barrel) == holes and barrel.unplaceable == listed
  expect barrel.circumference == pin(song, barrel.comb, barrel.lift).circumference
  for placed in barrel.pins {
    expect placed.at == i128(places[placed.note]) * top_speed / ms
  }
}

// A division is 1.309 mm, which is just what these holes need. As written, they'd have more.
test "holes need their room where they've moved to" {
  song = tune.parse("C5:2/3 C5:178/3")
  unsized = pin(song, comb.parse("C5"), 80, 120)
  expect fit(song, unsized, sized(50, 1.169)).unplaceable.is_empty()
  expect fit(song, unsized, sized(50, 1.17)).unplaceable
    == [Unplaceable { note: 1, reason: :too_small }]
  expect smallest_diameter(unsized, sized(50, 1.17)) == 50.1
}
