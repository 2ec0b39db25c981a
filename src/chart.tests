import sim
import ./comb { Tooth }
import ./sizes { Sizes }
import ./tune { Note }
import ./turn { Divisions }

// Returns each row's fields, without the heading.
fn rows_of(song: Tune, pinned: Cylinder, face: Surface? = none) -> List<List<Text>> {
  var text = ""
  write_csv(song, pinned, face, piece => text.add(piece))
  text.lines()[1..].map(line => line.split(',').map(field => "{field}"))
}

fn degrees_of(notes: Str, teeth: Str) -> List<Text> {
  song = tune.parse(notes)
  rows_of(song, cylinder.pin(song, comb.parse(teeth), 80)).map(row => row[3])
}

test "a quarter of a turn is 90 degrees, even if a beat isn't a whole number of nanoseconds" {
  song = tune.parse("tempo 90\n- C4:3")
  var rows = ""
  write_csv(song, cylinder.pin(song, comb.parse("C4"), 80), none, piece => rows.add(piece))
  expect rows == "pin,tooth,pitch,degrees,beat,line\n1,1,C4,90.0000,2,2\n"
}

// Four places would drill D4's holes 139 ms apart, where it needs 180.
test "a long tune gets the places that it needs to keep a fast repeat apart" {
  expect degrees_of("C4:1000000\nvoice\n-:5/16 D4:3/8 D4", "C4 D4")
    == ["0.00000", "0.00011", "0.00025"]
}

test "notes with no time to spare get more places, unless their angles are exact" {
  expect degrees_of("tempo 600\nC4 C4 C4 C4 C4 C4 C4", "C4 recovery=20")[1..3]
    == ["51.428571", "102.857143"]
  expect degrees_of("tempo 600\nC4 C4 C4 C4 C4 C4 C4", "C4 recovery=19")[1] == "51.4286"
  expect degrees_of("tempo 600\nC4 C4 C4 C4", "C4 recovery=20")[1] == "90.0000"
}

test "the longest turn at the slowest tempo keeps its teeth's time" {
  expect degrees_of("tempo 1\nC4:1/64 C4:999998", "C4 recovery=857") == ["0.00000", "0.00001"]
}

// A beat is 10 ms, so a tooth's gap is often exactly the time between two of its notes.
test "holes that are drilled from the printed table leave each tooth its time" (_seed: u64) {
  teeth =
    List.filled_by(3, _ => Tooth { pitch: 60 + Sim.below(2), recovery: 5 + 10 * Sim.below(3) })
  beats = 12 + Sim.below(sim.one_of([10, 999_000]))
  starts = List.filled_by(12, _ => sim.one_of([0, beats - 6]) + Sim.below(6)).sorted()
  notes = starts.map(beat => Note { pitch: 60 + Sim.below(2), start: beat * 20_160, line: 1 })
  song = Tune { tempo: 6000, length: beats * 20_160, notes }
  divisions = sim.one_of([min(beats, 100_000), 2 + Sim.below(sim.one_of([50, 99_999]))])
  pinned = cylinder.pin(song, teeth, 5, each(none, divisions))
  rows = rows_of(song, pinned)
  for i, a in rows {
    for j, b in rows {
      if a[1] != b[1] { continue }
      degrees = (b[3].to_float() else panic("an angle")) - (a[3].to_float() else panic("an angle"))
      milliseconds = (degrees / 360.0 + if i < j { 0.0 } else { 1.0 }) * F64(beats * 10)
      tooth = teeth[(a[1].to_int() else panic("a number")) - 1]
      expect milliseconds > F64(5 + tooth.recovery) - 0.000_001_01
    }
  }
}

// A step is a third of 10 ms. The repeat takes three, and may lie anywhere across the seam.
test "the printed angles leave a repeat its time, if it's exactly on time across the seam" {
  (steps, first) = (each(7..40), each(0..3))
  notes = [first, steps + first - 3].map(step => Note { pitch: 60, start: step * 2016, line: 1 })
  song = Tune { tempo: 1800, length: steps * 2016, notes }
  [early, late] = rows_of(song, cylinder.pin(song, comb.parse("C4 recovery=9"), 1))
      .map(row => row[3].to_float() else panic("an angle"))
    else panic("both have pins")
  expect (early + 360.0 - late) / 360.0 * F64(steps) * 10.0 / 3.0 > 10.0 - 0.000_001
}

// The cylinder is 157.080 mm around.
fn arounds_of(notes: Str) -> List<Text> {
  song = tune.parse(notes)
  given = Sizes { diameter: 50, spacing: 2.5, hole: 0.8, wall: 0.1, error: 0.02 }
  pinned = cylinder.fit(song, cylinder.pin(song, comb.parse("C4 D4"), 80), given)
  rows_of(song, pinned, pinned.surface(given)).map(row => row[6])
}

// A sixteenth of the way is 9.8175 mm.
test "half a micrometer rounds up, even if a beat isn't a whole number of nanoseconds" {
  expect arounds_of("tempo {each(70, 90, 110, 120)}\nC4 D4:15") == ["0.000", "9.818"]
}

test "a hole's place is a share of the turn, with any time that's added for the last lift" {
  expect arounds_of("C4 D4:1/10") == ["0.000", "135.414"]
}

test "the last hole of the longest turn rounds to the whole circumference" {
  expect arounds_of("tempo 1\n-:999999 C4") == ["157.080"]
}

fn divided_rows(notes: Str, teeth: Str, lift: Int, divisions: Divisions) -> List<List<Text>> {
  song = tune.parse(notes)
  rows_of(song, cylinder.pin(song, comb.parse(teeth), lift, divisions))
}

// One of 256 divisions is 1.40625 degrees.
test "half a step rounds up, even if a division isn't a whole number of nanoseconds" {
  expect divided_rows("tempo {each(70, 90, 110, 120)}\n-:1/60 C4:239/60", "C4", 80, 256)
    == [["1", "1", "C4", "1.4063", "1 1/60", "2", "1"]]
}

// The note is at exactly 1.40625 degrees too, but its nanoseconds fall just short of that.
test "without divisions, an angle is rounded from whole nanoseconds" {
  notes = "tempo 90\n-:1/64 C4:255/64"
  expect degrees_of(notes, "C4") == ["1.4062"]
  expect divided_rows(notes, "C4", 80, 256).map(row => row[3]) == ["1.4063"]
}

// The turn takes 6 ms or a little more, so a nanosecond is over half a step.
test "an angle is its division's, however short the turn" (divisions: Divisions, seventh: u8) {
  before = 1 + seventh % 5
  row = divided_rows("tempo 9999\n-:{before}/7 C4:{7 - before}/7", "C4 recovery=1", 1, divisions)[0]
  division = row[6].to_int() else panic("a number")
  expect row[3].replace(".", "").to_int() == (7_200_000 * division + divisions) / (2 * divisions)
}

test "pins that move to where they have no time to spare get more places" {
  notes = "tempo 600\nC4:9/8 C4 C4:39/8"
  expect degrees_of(notes, "C4 C4 recovery=20")[1] == "57.8571"
  expect divided_rows(notes, "C4 recovery=20", 80, 7).map(row => row[3])
    == ["0.000000", "51.428571", "102.857143"]
}
