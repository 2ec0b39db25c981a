// Reading the tune and the comb.
import sim
import server/scenarios { CommandResult, read_file, run_command, write_file }
import ../main { exists, expect_report, failure, with_tool }

// Returns the text of a tune, and each of its notes as the report would name it.
fn any_tune() -> (Text, List<Text>) {
  var lines: List<Text> = ["tempo 600"], notes = List<Text>()
  for _ in 0..=Sim.below(3) {
    lines.push("voice")
    var half_beats = 0
    for step in 0..=Sim.below(sim.one_of([4, 100])) {
      chord = List.filled_by(Sim.below(3) + Int(step == 0), _ => sim.one_of(["C5", "E5", "F#5"]))
      length = 1 + Sim.below(3)
      lines.push("{if chord.is_empty() { "-" } else { chord.join("+") }}:{length}/2")
      beat = "{1 + half_beats / 2}{if half_beats % 2 == 1 { " 1/2" } else { "" }}"
      for name in chord { notes.push("{name} on beat {beat} (line {lines.size})") }
      half_beats += length
    }
  }

  (lines.join("\n"), notes)
}

// The proofs begin after the tune is read, and end before the report is written.
test "each note in the tune's file is in the chart or the report, once" (_seed: u64)
    with scenarios {
  with_tool(() => {
    (text, notes) = any_tune()
    write_file("tune", text)
    write_file("comb", "C5 C5 E5 ring=10")
    expect run_command("tune comb -o box --spring 1").exit_code == 0

    var found = List<Text>()
    table_text = read_file("box/pins.csv") else panic("it was written")
    for row in table_text.lines()[1..] {
      fields = row.split(',').list()
      found.push("{fields[2]} on beat {fields[4]} (line {fields[5]})")
    }

    summary = read_file("box/report.txt") else panic("it was written")
    for line in summary.lines() {
      if line.contains(" on beat ") { found.push(line.cut(':').0.trim()) }
    }

    expect found.sorted() == notes.sorted()
  })
}

test "a doubled slash in a word is a mistake, and nothing is written" with scenarios {
  with_tool(() => {
    write_file("slip", "C4:1//2 D4 E4 F4\nG4\n")
    expect run_command("slip comb -o box --spring 4")
      == failure(1, "slip:1: a length's divisor must be a whole number from 1 to 20160, not '/2'")
    write_file("slip", "C4// note")
    expect run_command("slip comb -o box --spring 4")
      == failure(1, "slip:1: 'C4//' isn't a note, a chord or a rest, such as F#4, C4+E4 or -")
    write_file("slip", "C4\ntempo 90//slow")
    expect run_command("slip comb -o box --spring 4")
      == failure(1, "slip:2: the tempo must be a whole number from 1 to 10000, not '90//slow'")
    write_file("slip", "C4\nD4 recovery=250//bass\n")
    expect run_command("tune slip -o box --spring 4")
      == failure(1, "slip:2: recovery must be a whole number from 1 to 60000, not '250//bass'")
    expect not exists("box")
  })
}

test "a comment begins at the start of a word, and a title keeps its other slashes" with scenarios {
  with_tool(() => {
    write_file(
      "tune",
      "//first\ntitle Air//Reprise // draft\ntempo 240\t// brisk\nC4:1 //2 D4\n  //E4\nG4:2\n",
    )
    write_file("comb", "C4 G4 //A4\n")
    expected = """
      Air//Reprise
      Notes: 2
      Pins: 2
      Unplaceable: 0
      Plays per winding: 5
        The first takes 0.8 s, at 92% of the written tempo.
        The last takes 1.1 s, at 69% of the written tempo.
        It stops after 5.1 s, 23% of the way through turn 6.

      """
    expect run_command("tune comb -o box --spring 4") == CommandResult { stdout: expected }
  })
}

test "a no-break space is ignored before a comment or at the end of a line" with scenarios {
  expected = """
    Air
    Notes: 3
    Pins: 3
    Unplaceable: 0
    Plays per winding: 2
      The first takes 2.8 s, at 95% of the written tempo.
      The last takes 3.2 s, at 84% of the written tempo.
      It stops after 7.5 s, 20% of the way through turn 3.

    """
  song = "title Air\u{a0}// draft\ntempo 90\u{a0}// slow\nC4 E4 \u{a0}// G4\nG4:2\u{a0}\n"
  expect_report(song, "C4 E4 G4\u{a0}// treble\n", "--spring 6", expected)
}
