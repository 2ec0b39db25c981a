test "the turn has room for the last lift" {
  turn = Turn(tune.parse("C4 D4:1/10"), 80)
  expect turn.length == 580 * turn.per_ms
}

test "a note's exact place rounds down to its place in nanoseconds" (
  tempo: tune.Tempo,
  time: Ticks,
) {
  turn = Turn(Tune { tempo, length: time }, 80)
  expect turn.nanoseconds(turn.place(time)) == cylinder.place_of(time, tempo)
}
