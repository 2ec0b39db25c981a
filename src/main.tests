// These tests run the real main on a simulated machine.
import sim
import server/scenarios { CommandResult, read_file, read_file_bytes, run_command, write_file }

const scrap = "title Scrap\ntempo 240\nC5+F5:1/2 C5:1/2 E5:1/2 E5:3/2\n"
pub const some_sizes = "--diameter 50 --spacing 2.5 --hole 0.8"

// The machine starts with the files `tune` and `comb`.
pub fn with_tool(scene: fn()) {
  scenarios.run(main, autostart: false, files: [("tune", scrap), ("comb", "C5 C5 E5\n")], scene)
}

pub fn failure(exit_code: u8, message: Str) -> CommandResult {
  CommandResult { exit_code, stderr: "musicbox: {message}\n" }
}

// Expects this report both printed and saved.
pub fn expect_report(tune_text: Str, comb_text: Str, options: Str, expected: Str) {
  with_tool(() => {
    write_file("tune", tune_text)
    write_file("comb", comb_text)
    expect run_command("tune comb --out box {options}") == CommandResult { stdout: expected }
    expect read_file("box/report.txt") == expected
  })
}

// Does a file operation on the machine's disk, where it has to succeed.
pub fn on_disk<R>(operation: fn() -> R fails io.Error) -> R {
  scenarios.main_host().run_function(() => operation() catch e { panic("{e}") })
}

pub fn exists(path: Path) -> Bool { on_disk(() => io.exists(path)) }

const white_keys = "C4 D4 E4 F4 G4 A4 B4\n"

test "it writes the chart and the report" with scenarios {
  with_tool(() => {
    expected = """
      Scrap
      Notes: 5
      Pins: 3
      Unplaceable: 2
        F5 on beat 1 (line 3): the comb has no tooth of this pitch
        E5 on beat 2 1/2 (line 3): no tooth of this pitch would recover in time
      Plays per winding: 5
        The first takes 0.8 s, at 92% of the written tempo.
        The last takes 1.1 s, at 69% of the written tempo.
        It stops after 5.0 s, 21% of the way through turn 6.

      """
    expect run_command("tune comb -o box --spring 4") == CommandResult { stdout: expected }
    expect read_file("box/report.txt") == expected
    expect read_file("box/pins.svg")?.count("<circle") == 3
    expect read_file("box/pins.csv") == """
      pin,tooth,pitch,degrees,beat,line
      1,1,C5,0.0000,1,3
      2,2,C5,60.0000,1 1/2,3
      3,3,E5,120.0000,2,3

      """
  })
}

// Returns the text of a tune, and each of its notes as the report would name it.
fn any_tune() -> (Text, List<Text>) {
  var lines: List<Text> = ["tempo 600"], notes = List<Text>()
  for _ in 0..=Sim.below(3) {
    lines.push("voice")
    var half_beats = 0
    for step in 0..=Sim.below(sim.one_of([4, 100])) {
      chord = List.filled_by(Sim.below(3) + Int(step == 0), _ => sim.one_of(["C5", "E5", "F#5"]))
      length = 1 + Sim.below(3)
      lines.push("{if chord.is_empty() { "-" } else { chord.join("+") }}:{length}/2")
      beat = "{1 + half_beats / 2}{if half_beats % 2 == 1 { " 1/2" } else { "" }}"
      for name in chord { notes.push("{name} on beat {beat} (line {lines.size})") }
      half_beats += length
    }
  }

  (lines.join("\n"), notes)
}

// The proofs begin after the tune is read, and end before the report is written.
test "each note in the tune's file is in the chart or the report, once" (_seed: u64)
    with scenarios {
  with_tool(() => {
    (text, notes) = any_tune()
    write_file("tune", text)
    write_file("comb", "C5 C5 E5 ring=10")
    expect run_command("tune comb -o box --spring 1").exit_code == 0

    var found = List<Text>()
    table_text = read_file("box/pins.csv") else panic("it was written")
    for row in table_text.lines()[1..] {
      fields = row.split(',').list()
      found.push("{fields[2]} on beat {fields[4]} (line {fields[5]})")
    }

    summary = read_file("box/report.txt") else panic("it was written")
    for line in summary.lines() {
      if line.contains(" on beat ") { found.push(line.cut(':').0.trim()) }
    }

    expect found.sorted() == notes.sorted()
  })
}

test "it writes a WAV file of the length that its header gives" with scenarios {
  with_tool(() => {
    expect run_command("tune comb -o box --spring 1").exit_code == 0
    wav = read_file_bytes("box/sound.wav") else panic("it was written")
    expect wav.starts_with("RIFF") and wav.size > 96_000
    expect wav.le32(4) == u32(wav.size - 8) and wav.le32(40) == u32(wav.size - 44)
  })
}

test "a shorter lift leaves room for a faster repeat" with scenarios {
  with_tool(() => {
    expect run_command("tune comb -o box --spring 4 --lift 25").stdout.contains("Pins: 4\n")
  })
}

test "a turn that the spring can't finish isn't a play" with scenarios {
  with_tool(() => {
    write_file("long", "C5:8")
    expect run_command("long comb -o box --spring 2").stdout
      .ends_with("Plays per winding: 0\n  It stops after 2.5 s, 49% of the way through turn 1.\n")
  })
}

test "the report says how much longer the turn is than the tune" with scenarios {
  expected = """
    Notes: 7
    Pins: 7
    Unplaceable: 0
    The turn is 43 ms longer than the tune, to leave room for the last lift.
    Plays per winding: 3
      The first takes 1.3 s, at 93% of the written tempo.
      The last takes 1.7 s, at 74% of the written tempo.
      It stops after 5.2 s, 16% of the way through turn 4.

    """
  expect_report(
    "tempo 200\nC4 D4 E4 F4:1/2 G4:1/4 A4:1/8 B4:1/8\n",
    white_keys,
    "--spring 4 --lift 80",
    expected,
  )
}

test "the turn is longer even if its last note is unplaceable" with scenarios {
  expected = """
    Notes: 3
    Pins: 2
    Unplaceable: 1
      C5 on beat 2 7/8 (line 2): the comb has no tooth of this pitch
    The turn is 18 ms longer than the tune, to leave room for the last lift.
    Plays per winding: 3
      The first takes 1.1 s, at 93% of the written tempo.
      The last takes 1.2 s, at 88% of the written tempo.
      It stops after 5.0 s, 86% of the way through turn 4.

    """
  expect_report("tempo 120\nC4 E4:7/8 C5:1/8\n", white_keys, "--spring 4 --lift 80", expected)
}

test "the turn isn't longer if the last lift ends exactly with the tune" with scenarios {
  expected = """
    Notes: 2
    Pins: 2
    Unplaceable: 0
    Plays per winding: 5
      The first takes 0.8 s, at 92% of the written tempo.
      The last takes 1.2 s, at 63% of the written tempo.
      It stops after 4.9 s, 7% of the way through turn 6.

    """
  expect_report("tempo 90\nC4 D4:3/20\n", white_keys, "--spring 4 --lift 100", expected)
}

test "the last lift may be in any voice, and a whole millisecond isn't rounded up" with scenarios {
  expected = """
    Notes: 3
    Pins: 3
    Unplaceable: 0
    The turn is 75 ms longer than the tune, to leave room for the last lift.
    Plays per winding: 3
      The first takes 1.3 s, at 93% of the written tempo.
      The last takes 1.5 s, at 79% of the written tempo.
      It stops after 4.7 s, 16% of the way through turn 4.

    """
  expect_report(
    "tempo 120\nC4:2 G4:1/8\nvoice\nE4:9/4\n",
    white_keys,
    "--spring 4 --lift 200",
    expected,
  )
}

test "the turn isn't longer if a rest leaves room for the last lift" with scenarios {
  expected = """
    Notes: 3
    Pins: 3
    Unplaceable: 0
    Plays per winding: 5
      The first takes 0.8 s, at 92% of the written tempo.
      The last takes 0.9 s, at 76% of the written tempo.
      It stops after 4.9 s, 48% of the way through turn 6.

    """
  expect_report("tempo 200\nC4 D4 E4:1/8 -:1/4\n", white_keys, "--spring 4 --lift 80", expected)
}

// Returns a tune's voices, and the 420ths of a beat from the start of its last note to its end.
fn any_ending() -> (Text, Int) {
  var text = "", last_start = 0, end = 0
  for _ in 0..=Sim.below(3) {
    text.add("voice\n")
    var now = 0
    for step in 0..=Sim.below(4) {
      // The comb has no F5.
      word = if step == 0 { "C5" } else { sim.one_of(["C5", "C5+E5", "F5", "-"]) }
      length = 1 + Sim.below(sim.one_of([4, 420]))
      text.add("{word}:{length}/420\n")
      if word != "-" { last_start = max(last_start, now) }
      now += length
    }

    end = max(end, now)
  }

  (text, end - last_start)
}

// The expected answer is worked out in exact fractions, apart from the cylinder's nanoseconds.
test "the report gives the turn's extra time exactly when it has any" (_seed: u64) with scenarios {
  with_tool(() => {
    (voices, tail) = any_ending()
    tempo = sim.one_of([120, 200, 1000, 1 + Sim.below(10_000)])
    (parts_per_ms, tail_parts) = (tempo * 420, tail * 60_000)
    close = tail_parts / parts_per_ms + Sim.below(4) - 1
    lift = sim.one_of([close.clamp(1, 60_000), 1 + Sim.below(60_000)])
    extra_parts = lift * parts_per_ms - tail_parts
    var expected = List<Text>()
    if extra_parts > 0 {
      extra = extra_parts.ceil_div(parts_per_ms)
      expected.push("The turn is {extra} ms longer than the tune, to leave room for the last lift.")
    }

    write_file("tune", "tempo {tempo}\n{voices}")
    write_file("comb", "C5 E5 ring=10")
    result = run_command("tune comb -o box --spring 1 --lift {lift}")
    expect result.exit_code == 0 and read_file("box/report.txt") == result.stdout
    expect result.stdout.lines().filter(line => line.contains("longer")).join("\n")
      == expected.join("\n")
    for line in expected {
      expect result.stdout.contains("\n{line}\nPlays per winding: ")
    }
  })
}

test "each kind of failure has its message and exit code" with scenarios {
  with_tool(() => {
    write_file("bad", "C5\nH5")
    write_file("empty", "")
    expect run_command("tune bad -o box --spring 4")
      == failure(1, "bad:2: 'H5' isn't a pitch, such as F#4")
    expect run_command("empty comb -o box --spring 4") == failure(1, "empty: the tune has no notes")
    expect run_command("x comb -o box --spring 4") == failure(2, "\"x\": no such file or folder")
    expect run_command("tune comb -o box --lift 0").exit_code == 2
    expect run_command("tune comb -o box --spring 3601").exit_code == 2
    expect read_file("box/pins.csv") is none
    expect run_command("tune comb -o bad").exit_code == 3
  })
}

const on_time = "tempo 180\n-:1/2 C4:13/4 C4:1/4\n"

test "a repeat that's exactly on time across the seam gets its pin" with scenarios {
  expected = """
    Notes: 2
    Pins: 2
    Unplaceable: 0
    Plays per winding: 2
      The first takes 1.4 s, at 94% of the written tempo.
      The last takes 1.5 s, at 92% of the written tempo.
      It stops after 5.0 s, 94% of the way through turn 3.

    """
  expect_report(on_time, "C4 recovery=170\n", "--spring 4", expected)
}

test "the table has both pins of a repeat that's exactly on time" with scenarios {
  with_tool(() => {
    write_file("tune", on_time)
    write_file("comb", "C4 recovery=170\n")
    expect run_command("tune comb -o box --spring 1").exit_code == 0
    expect read_file("box/pins.csv")
      == "pin,tooth,pitch,degrees,beat,line\n1,1,C4,45.0000,1 1/2,2\n2,1,C4,337.5000,4 3/4,2\n"
  })
}

test "a repeat that's a millisecond early across the seam is listed" with scenarios {
  expected = """
    Notes: 2
    Pins: 1
    Unplaceable: 1
      C4 on beat 1 1/2 (line 2): no tooth of this pitch would recover in time
    Plays per winding: 2
      The first takes 1.4 s, at 94% of the written tempo.
      The last takes 1.5 s, at 92% of the written tempo.
      It stops after 5.0 s, 94% of the way through turn 3.

    """
  expect_report(on_time, "C4 recovery=171\n", "--spring 4", expected)
}

test "a doubled slash in a word is a mistake, and nothing is written" with scenarios {
  with_tool(() => {
    write_file("slip", "C4:1//2 D4 E4 F4\nG4\n")
    expect run_command("slip comb -o box --spring 4")
      == failure(1, "slip:1: a length's divisor must be a whole number from 1 to 20160, not '/2'")
    write_file("slip", "C4// note")
    expect run_command("slip comb -o box --spring 4")
      == failure(1, "slip:1: 'C4//' isn't a note, a chord or a rest, such as F#4, C4+E4 or -")
    write_file("slip", "C4\ntempo 90//slow")
    expect run_command("slip comb -o box --spring 4")
      == failure(1, "slip:2: the tempo must be a whole number from 1 to 10000, not '90//slow'")
    write_file("slip", "C4\nD4 recovery=250//bass\n")
    expect run_command("tune slip -o box --spring 4")
      == failure(1, "slip:2: recovery must be a whole number from 1 to 60000, not '250//bass'")
    expect not exists("box")
  })
}

test "a comment begins at the start of a word, and a title keeps its other slashes" with scenarios {
  with_tool(() => {
    write_file(
      "tune",
      "//first\ntitle Air//Reprise // draft\ntempo 240\t// brisk\nC4:1 //2 D4\n  //E4\nG4:2\n",
    )
    write_file("comb", "C4 G4 //A4\n")
    expected = """
      Air//Reprise
      Notes: 2
      Pins: 2
      Unplaceable: 0
      Plays per winding: 5
        The first takes 0.8 s, at 92% of the written tempo.
        The last takes 1.1 s, at 69% of the written tempo.
        It stops after 5.1 s, 23% of the way through turn 6.

      """
    expect run_command("tune comb -o box --spring 4") == CommandResult { stdout: expected }
  })
}

test "a no-break space is ignored before a comment or at the end of a line" with scenarios {
  expected = """
    Air
    Notes: 3
    Pins: 3
    Unplaceable: 0
    Plays per winding: 2
      The first takes 2.8 s, at 95% of the written tempo.
      The last takes 3.2 s, at 84% of the written tempo.
      It stops after 7.5 s, 20% of the way through turn 3.

    """
  song = "title Air\u{a0}// draft\ntempo 90\u{a0}// slow\nC4 E4 \u{a0}// G4\nG4:2\u{a0}\n"
  expect_report(song, "C4 E4 G4\u{a0}// treble\n", "--spring 6", expected)
}
