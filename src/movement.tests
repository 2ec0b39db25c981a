import sim
import ./comb { Tooth }
import ./plain
import ./tune { Note, Tune }

fn pinned(notes: Str, teeth: Str) -> Cylinder {
  cylinder.pin(tune.parse(notes), comb.parse(teeth), 80)
}

fn run_down(barrel: Cylinder, spring: Seconds) -> Winding {
  var movement = Movement(barrel, spring), winding = Winding {}
  while movement.step() is not none { winding.follow(movement) }
  winding
}

// Returns the time of each pluck in the first turn.
fn pluck_times(barrel: Cylinder) -> List<Int> {
  var movement = Movement(barrel, 600), times = List<Int>()
  while movement.plays == 0 and movement.step() is some(plucked) {
    for _ in plucked.from..plucked.to { times.push(movement.time) }
  }

  times
}

test "with no load, a fresh spring keeps the written tempo" {
  times = pluck_times(pinned("- C4 C4 C4", "C4 load=0"))
  expect times[1] - times[0] == 500 and times[2] - times[1] == 500
}

test "a heavy chord delays the notes after it" {
  teeth = "C4 E4 G4 C5 E5 G5"
  light = pluck_times(pinned("- C4 C4", teeth)).last() else panic("there are pins")
  heavy = pluck_times(pinned("- C4+E4+G4+C5+E5+G5 C4", teeth)).last() else panic("there are pins")
  expect 15 <= heavy - light <= 25
}

test "each lifted tooth pushes back by how far it's lifted" {
  barrel = pinned("tempo 600\nC4:1/5 E4:2", "C4 load=20\nE4 load=8")

  // C4 is half lifted, and E4 a quarter.
  expect load(barrel, Span { from: 0, to: 2 }, 40_000_000) == 100_000 + 20_000
}

test "the tune winds down, and a heavier comb gets fewer plays" {
  light = run_down(pinned("tempo 240\nC4+E4+G4 -", "C4 E4 G4 load=2"), 10)
  heavy = run_down(pinned("tempo 240\nC4+E4+G4 -", "C4 E4 G4 load=40"), 10)
  expect light.plays == 19 and light.last_play > light.first_play > 500
  expect 0 < heavy.plays < light.plays
}

test "a chord that's too heavy for a full spring stops the box for good" {
  barrel = pinned("C4 C4+E4+G4 C4", "C4 load=10\nE4 G4 load=100")
  winding = run_down(barrel, 60)
  expect winding.plays == 0 and 500_000_000 < winding.stopped_at < 580_000_000

  var movement = Movement(barrel, 60)
  while movement.step() is not none {}
  expect movement.step() is none and movement.position == winding.stopped_at
}

// The laws in floating point, in milliseconds and with finer steps. It only shares the pins' places
// with the program, and returns the time of each pluck in the first turn.
fn plain_pluck_times(barrel: Cylinder) -> List<F64> {
  var speed = 0.0, position = 0.0, time = 0.0, times = List<F64>()
  while times.size < barrel.pins.size {
    var force = 1.0 - position / 600_000.0 / 4.0 - 0.15 - 0.85 * speed * speed
    for pin in barrel.pins[times.size..] {
      lifted = (position - F64(pin.at) / 1e6) / 80.0
      if lifted >= 1.0 {
        times.push(time)
      } else if lifted > 0.0 {
        force -= lifted * F64(barrel.comb[pin.tooth].load) / 100.0
      }
    }

    speed += force / 60.0 * 0.1
    position += speed * 0.1
    time += 0.1
  }

  times
}

// Four of these can't stop the box.
type Load = Int where 0 <= it <= 20

test "chords drag the tempo as they do in a floating-point model" (
  loads: [Load; 4],
  chords: [[Bool; 4]; 5],
) {
  teeth = List.filled_by(4, index => Tooth { pitch: 60 + index, load: loads[index] })
  var notes = List<Note>()
  for beat, chord in chords {
    for index, tooth in teeth {
      if chord[index] {
        notes.push(Note { pitch: tooth.pitch, start: beat * 20_160, line: 1 })
      }
    }
  }

  barrel = cylinder.pin(Tune { tempo: 300, length: 5 * 20_160, notes }, teeth, 80)
  times = pluck_times(barrel)
  expect times.size == notes.size
  for index, expected in plain_pluck_times(barrel) {
    expect (F64(times[index]) - expected).abs() < 3.0
  }
}

// Small numbers, so that pins crowd each other and the end of the turn.
type FewPitches = Int where 60 <= it <= 62
type Brief = Int where 1 <= it <= 40

test "each pin sounds once a turn, and no tooth is touched before it has recovered" (
  notes: List<(FewPitches, u8)>,
  teeth: [(FewPitches, Brief, Brief); 5],
  lift: Brief,
) {
  song = Tune {
    tempo: 600,
    notes: notes
      .map(((pitch, start)) => Note { pitch, start: Int(start) * 100, line: 1 })
      .sorted_by(note => note.start),
  }

  steel = teeth.map(((pitch, recovery, load)) => Tooth { pitch, recovery, load })
  barrel = cylinder.pin(song, steel, lift)
  var movement = Movement(barrel, 1), turns = 0
  var heard = List<Int>(), ready_at = [0; 5]
  loop {
    var lifted = Set<Int>()
    lifting = movement.lifting()
    for pin in barrel.pins[lifting.from..lifting.to] {
      expect movement.time >= ready_at[pin.tooth] and not lifted.has(pin.tooth)
      lifted.add(pin.tooth)
    }

    plucked = movement.step() else break
    for index in plucked.from..plucked.to {
      tooth = barrel.pins[index].tooth
      expect lifted.has(tooth)
      _ = lifted.swap_remove(tooth)
      ready_at[tooth] = movement.time + steel[tooth].recovery
      heard.push(index)
    }

    if movement.plays > turns {
      expect heard == List.filled_by(barrel.pins.size, index => index)
      heard.clear()
      turns += 1
    }
  }

  expect run_down(barrel, 1).plays == turns
}

test "running quietly is the same as taking steps in which nothing happens" (spring: Seconds) {
  barrel = plain.any_cylinder()
  var fast = Movement(barrel, if spring % 2 == 0 { 1 } else { spring })
  var slow = copy fast
  while fast.time < 3000 {
    fast.run_quietly(Sim.below(200))
    expect slow.lifting() == fast.lifting()
    while slow.time < fast.time {
      plucked = slow.step() else panic("it hasn't stopped")
      expect plucked.from == plucked.to and slow.lifting() == fast.lifting()
    }

    expect (fast.power, fast.plays, fast.position) == (slow.power, slow.plays, slow.position)
    step = fast.step()
    expect step == slow.step()
    if step is none { break }
  }
}

test "a tooth isn't heard if it has no pin, or if the box stops first" {
  barrel = pinned("C4:8 E4", "C4 D4 E4")
  expect teeth_heard(barrel, 1) == [true, false, false]
  expect teeth_heard(barrel, 60) == [true, false, true]
}
