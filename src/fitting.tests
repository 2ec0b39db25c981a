import sim
import ./plain_pinning { plain_fit }

fn sized(diameter: Diameter, hole: sizes.Hole) -> Sizes {
  Sizes { diameter, spacing: 50, hole, wall: 0.1, error: 0.02 }
}

fn fitted(notes: Str, teeth: Str, given: Sizes) -> Cylinder {
  song = tune.parse(notes)
  fit(song, pin(song, comb.parse(teeth), 80), given)
}

// Half a beat is 1.309 mm. At most of these tempos it isn't a whole number of nanoseconds.
test "exactly enough room is enough, at any tempo and across the seam" {
  notes = each("C5:1/2 C5:119/2", "C5:119/2 C5:1/2", "-:1/7 C5:1/2 C5:1/2 C5:412/7")
  song = "tempo {each(70, 90, 110, 120, 130)}\n{notes}"
  expect fitted(song, "C5", sized(50, 1.169)).unplaceable.is_empty()
  expect fitted(song, "C5", sized(50, 1.17)).unplaceable.map(missed => missed.reason)
    == [:too_small]

  // It's still enough when another tooth's pins have to be shared again.
  expect fitted("{song}\nvoice\nE5:2/5 E5:2/5", "C5 E5 recovery=1", sized(50, 1.169)).pins.size
    == tune.parse(song).notes.size + 1
}

// The lift and recovery take nine tenths of the turn, which leaves 1.570 mm for twice the error.
test "a lone pin needs room from itself" {
  given = Sizes { diameter: 5, spacing: 50, hole: 1, wall: 10, error: 0.785 }
  expect fitted("C5", "C5 recovery=370", given).pins.size == 1
  expect fitted("C5", "C5 recovery=370", Sizes { ..given, error: 0.786 }).pins.is_empty()
}

test "a note keeps the reason that it has without sizes, or takes the room that another left" {
  // The third note is too soon after the second, which the cylinder is too small for.
  notes = "C5:1/2 C5:1/4 C5:1/8 C5+D5:473/8"
  expect fitted(notes, "C5", sized(50, 1.5)).pins.map(each_pin => each_pin.note) == [0, 2]
  expect fitted(notes, "C5", sized(50, 1.5)).unplaceable == [
    Unplaceable { note: 1, reason: :too_small },
    Unplaceable { note: 3, reason: :too_small },
    Unplaceable { note: 4, reason: :no_tooth },
  ]

  expect fitted(notes, "C5", sized(50, 3)).unplaceable[1]
    == Unplaceable { note: 2, reason: :too_soon }
}

// The silences are exactly equal, though they aren't in whole nanoseconds.
test "of two equal silences, placing starts from the one that ends first, with sizes or without" {
  notes = "tempo 90\n- C5:2 C5"
  tight = Sizes { ..sized(5, 1), wall: 7.1 }
  expect fitted(notes, "C5 C5", tight).pins == fitted(notes, "C5 C5", sized(50, 8)).pins
  expect fitted(notes, "C5", tight).pins.map(each_pin => each_pin.note) == [0]
  (song, slow) = (tune.parse(notes), comb.parse("C5 recovery=2000"))
  barrel = pin(song, slow, 80, each(none, 4))
  expect barrel.pins.map(each_pin => each_pin.note) == [0]
}

// A division is 1.309 mm, which is just what these holes need. As written, they'd have more.
test "holes need their room where they've moved to" {
  song = tune.parse("C5:2/3 C5:178/3")
  unsized = pin(song, comb.parse("C5"), 80, 120)
  expect fit(song, unsized, sized(50, 1.169)).unplaceable.is_empty()
  expect fit(song, unsized, sized(50, 1.17)).unplaceable
    == [Unplaceable { note: 1, reason: :too_small }]
  expect smallest_diameter(unsized, sized(50, 1.17)) == 50.1
}

test "the smallest diameter may be the first or the last that's allowed" {
  song = tune.parse("C5:1 C5:3140")
  unsized = pin(song, comb.parse("C5"), 80)
  expect smallest_diameter(unsized, sized(50, 0.86)) == 999.9
  expect smallest_diameter(unsized, sized(50, 0.861)) is none

  tight = tune.parse("C5:1 C5:14275/4")
  expect smallest_diameter(pin(tight, comb.parse("C5"), 80), sized(50, 0.74)) == 1000
  expect smallest_diameter(pin(song, comb.parse("D5"), 80), sized(50, 1)) == 5
  expect smallest_diameter(pin(song, comb.parse("D5"), 80), sized(50, 10)) == 50
}

test "the pins that fit are those of a plain version, and so are the reasons" (_seed: u64) {
  (song, unsized, given) = any_box(each(none, any_divisions()))
  expected = plain_fit(song, unsized.comb, unsized.lift, unsized.turn.divisions, given)
  barrel = fit(song, unsized, given)
  expect barrel.period == unsized.period
  for note, tooth in expected {
    expect barrel.pins.first_where(placed => placed.note == note)?.tooth == tooth
    reason = unsized.unplaceable.first_where(missed => missed.note == note)?.reason else :too_small
    expect barrel.unplaceable.filter(missed => missed.note == note).map(missed => missed.reason)
      == if tooth is none { [reason] } else { [] }
  }
}

test "the pins are as they are without sizes from the smallest diameter up, and not below" (
  _seed: u64,
) {
  (song, unsized, given) = any_box(each(none, any_divisions()))
  smallest = smallest_diameter(unsized, given)
  teeth = List.filled_by(song.notes.size, note => {
    unsized.pins.first_where(placed => placed.note == note)?.tooth
  })

  least = smallest?.units else 1_000_100
  thinnest = max(5000, 5 * given.hole.units)
  expect least % 100 == 0 and least >= thinnest
  steps = [thinnest.round_up(100), least - 100, least]
  for micrometers in steps[..] + [least + 1, least + Sim.below(9999), 1_000_000] {
    if micrometers < thinnest { continue }
    diameter = Diameter.of(Millimeters.units(micrometers)) else continue
    tried = Sizes { ..given, diameter }
    is_large_enough = micrometers >= least
    expect (fit(song, unsized, tried).pins == unsized.pins) == is_large_enough
    expect (plain_fit(song, unsized.comb, unsized.lift, unsized.turn.divisions, tried) == teeth)
      == is_large_enough
  }
}
