test "the turn has room for the last lift" {
  turn = Turn(tune.parse("C4 D4:1/10"), 80)
  expect turn.length == 580 * turn.per_ms
}

test "a note's exact place rounds down to its place in nanoseconds" (
  tempo: tune.Tempo,
  time: Ticks,
) {
  turn = Turn(Tune { tempo, length: time }, 80)
  expect turn.nanoseconds(turn.place(time)) == cylinder.nanoseconds_at(time, tempo)
}

fn divisions_of(notes: Str, divisions: Divisions, lift: Milliseconds = 80) -> List<Size> {
  song = tune.parse(notes)
  turn = Turn(song, lift, divisions)
  song.notes.filter_map(note => turn.division_at(turn.place(note.start)))
}

test "a note goes on the nearest division" {
  expect divisions_of("C4:1/3 E4:1/3 G4:1/3 C5:3", 40) == [0, 3, 7, 10]
}

test "a tie goes to the later division, even if a beat isn't a whole number of nanoseconds" {
  expect divisions_of("tempo {each(70, 90, 110, 120)}\nC4:1/2 E4 G4:5/2", 4) == [0, 1, 2]
}

test "a late note goes back to a division that leaves room for its lift" {
  expect divisions_of("C4:15/4 E4:1/4", 4) == [0, 3]
  expect divisions_of("C4:15/4 E4:1/4", 4, lift: 500) == [0, 3]
  expect divisions_of("C4:3 E4", 4, lift: 500) == [0, 3]
  expect divisions_of("C4:3 E4", 4, lift: 501) == [0, 2]
  expect divisions_of("C4 E4", 2, lift: 60_000) == [0, 0]
}

test "the longest turn can have the most divisions, at any tempo" {
  song = "tempo {each(1, 9973, 10_000)}\n-:5 C4:999989 C4:6"
  expect divisions_of(song, 100_000, lift: 1) == [1, 99_999]
}

test "divisions don't change how long the turn takes" (
  tempo: tune.Tempo,
  start: Ticks,
  length: Ticks,
  lift: Milliseconds,
  divisions: Divisions,
) {
  song = Tune { tempo, length, notes: [tune.Note { pitch: 60, start, line: 1 }] }
  (whole, divided) = (Turn(song, lift), Turn(song, lift, divisions))
  expect divided.nanoseconds(divided.length) == whole.nanoseconds(whole.length)
}
