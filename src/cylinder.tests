// At this tempo a beat is 100 ms, which is a lift of 40 ms and a recovery of 60 ms.
fn pinned(notes: Str, teeth: Str) -> Cylinder {
  pin(tune.parse("tempo 600\n{notes}"), comb.parse(teeth), 40)
}

test "each note is a pin or is listed, with the reason" {
  cylinder = pinned("C4+D4:1/2 C4:1/2 C4+E4:2", "E4 C4 recovery=60")
  expect cylinder.circumference == 300_000_000
  expect cylinder.pins == [
    Pin { note: 0, tooth: 1, at: 0 },
    Pin { note: 3, tooth: 1, at: 100_000_000 },
    Pin { note: 4, tooth: 0, at: 100_000_000 },
  ]

  expect cylinder.unplaceable
    == [Unplaceable { note: 1, reason: :no_tooth }, Unplaceable { note: 2, reason: :too_soon }]
}

test "the lift doesn't count toward the recovery" {
  expect pinned("C4 C4", "C4 recovery=60").pins.size == 2
  expect pinned("C4 C4", "C4 recovery=61").pins.size == 1
}

test "rounding doesn't cost a note that comes exactly on time" {
  expect pinned("-:1/7 C4 C4 C4", "C4 recovery=60").pins.size == 3
}

test "each duplicate keeps its own recovery time" {
  cylinder = pinned("C4 C4 C4 C4 -:4", "C4 recovery=260\nC4 recovery=60")
  expect cylinder.pins.map(each_pin => each_pin.tooth) == [0, 1, 1, 0]
}

test "the turn is lengthened if the last pin wouldn't let go in it" {
  expect pinned("C4 D4:1/10", "C4 D4").circumference == 140_000_000
}

test "the longest tune fits at the slowest tempo" {
  cylinder = pin(tune.parse("tempo 1\n-:999999 C4"), comb.parse("C4"), 60_000)
  expect cylinder.circumference == 1_000_000 * 60_000 * top_speed and cylinder.pins.size == 1
}
