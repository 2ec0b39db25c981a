// Runs that put the pins on a dividing head's divisions.
import sim
import server/scenarios { read_file, read_file_bytes, run_command, write_file }
import ../main { exists, expect_report, some_sizes, with_tool }

// Returns a tune of this many beats that has a note just where each of the table's holes is.
fn tune_from_table(rows: Str, tempo: Int, beats: Int, divisions: Int) -> Text {
  var text = "tempo {tempo}\n-:{beats}\n"
  for row in rows.lines()[1..] {
    fields = row.split(',').list()
    division = fields[6].to_int() else panic("a number")
    rest = if division == 0 { "" } else { "-:{division * beats}/{divisions}" }
    text.add("voice\n{rest} {fields[2]}:1/{divisions}\n")
  }

  text
}

fn dots_in(folder: Str) -> List<Text> {
  picture = read_file("{folder}/pins.svg") else panic("it was written")
  picture.split('<').filter(tag => tag.starts_with("circle")).map(tag => "{tag}").sorted()
}

test "wrong divisions are named, and nothing is written" with scenarios {
  with_tool(() => {
    for value in ["1", "7.5", "0", "-4", "100001", "many", "99999999999999999999", ""] {
      result = run_command("tune comb -o box --divisions {value}")
      expect result.exit_code == 2 and result.stdout == "" and result.stderr.contains("--divisions")
      expect not exists("box")
    }

    expect run_command("tune comb -o box --spring 1 --divisions {each(2, 100_000)}").exit_code == 0
  })
}

test "the report says how far the divisions move the pins" with scenarios {
  expected = """
    Notes: 4
    Pins: 4
    Unplaceable: 0
    Divisions: 40, and no pin moves more than 17 ms
    Plays per winding: 2
      The first takes 2.1 s, at 94% of the written tempo.
      The last takes 2.3 s, at 88% of the written tempo.
      It stops after 6.3 s, 45% of the way through turn 3.

    """
  options = "--spring 5 --divisions 40"
  expect_report("C4:1/3 E4:1/3 G4:1/3 C5:3\n", "C4 E4 G4 C5\n", options, expected)
}

test "a note that's on a division doesn't move, even if a beat isn't a whole nanosecond"
    with scenarios {
  expected = """
    Notes: 4
    Pins: 4
    Unplaceable: 0
    Divisions: 12, and no pin moves more than 0 ms
    Plays per winding: 2
      The first takes 2.8 s, at 95% of the written tempo.
      The last takes 3.2 s, at 84% of the written tempo.
      It stops after 7.2 s, 18% of the way through turn 3.

    """
  options = "--spring 6 --divisions 12"
  expect_report("tempo 90\nC4:1/3 E4:1/3 G4:1/3 C5:3\n", "C4 E4 G4 C5\n", options, expected)
}

test "notes that move onto one division drag as a chord" with scenarios {
  expected = """
    Notes: 3
    Pins: 3
    Unplaceable: 0
    Divisions: 4, and no pin moves more than 250 ms
    Plays per winding: 0
      It stops after 0.7 s, 28% of the way through turn 1.

    """
  options = "--spring 5 --divisions 4"
  expect_report("C4:1/2 E4:1/2 G4:3\n", "C4\nE4 G4 load=70\n", options, expected)
}

test "of two notes that move onto one division of a tooth, the later is listed" with scenarios {
  expected = """
    Notes: 2
    Pins: 1
    Unplaceable: 1
      C4 on beat 2 (line 1): no tooth of this pitch would recover in time
    Divisions: 4, and no pin moves more than 250 ms
    Plays per winding: 2
      The first takes 2.1 s, at 95% of the written tempo.
      The last takes 2.3 s, at 89% of the written tempo.
      It stops after 6.2 s, 45% of the way through turn 3.

    """
  expect_report("-:1/2 C4:1/2 C4:3\n", "C4\n", "--spring 5 --divisions 4", expected)
}

test "a repeat that the divisions part gets its pin" with scenarios {
  expected = """
    Notes: 2
    Pins: 2
    Unplaceable: 0
    Divisions: 4, and no pin moves more than 188 ms
    Plays per winding: 2
      The first takes 2.1 s, at 95% of the written tempo.
      The last takes 2.3 s, at 89% of the written tempo.
      It stops after 6.3 s, 45% of the way through turn 3.

    """
  expect_report("-:3/8 C4:1/4 C4:27/8\n", "C4\n", "--spring 5 --divisions 4", expected)
}

test "the last note moves back to leave room for its lift" with scenarios {
  expected = """
    Notes: 2
    Pins: 2
    Unplaceable: 0
    Divisions: 4, and no pin moves more than 375 ms
    Plays per winding: 2
      The first takes 2.1 s, at 95% of the written tempo.
      The last takes 2.3 s, at 89% of the written tempo.
      It stops after 6.2 s, 45% of the way through turn 3.

    """
  options = "--spring 5 --divisions 4"
  expect_report("C4:15/4 E4:1/4\n", "C4 E4\n", options, expected)
}

test "an unplaceable note doesn't count as moved" with scenarios {
  expected = """
    Notes: 3
    Pins: 2
    Unplaceable: 1
      F4 on beat 1 1/2 (line 1): the comb has no tooth of this pitch
    Divisions: 4, and no pin moves more than 0 ms
    Plays per winding: 2
      The first takes 2.1 s, at 95% of the written tempo.
      The last takes 2.3 s, at 89% of the written tempo.
      It stops after 6.3 s, 45% of the way through turn 3.

    """
  options = "--spring 5 --divisions 4"
  expect_report("C4:1/2 F4:1/2 E4:3\n", "C4 E4\n", options, expected)
}

// The second note moves 250 ms, and is then too close to the first for a small cylinder.
test "a note that the cylinder is too small for doesn't count as moved" with scenarios {
  with_tool(() => {
    write_file("tune", "C5:1/2 C5:7/2")
    write_file("comb", "C5 ring=10")
    command = "tune comb -o box --spring 1 --divisions 4 --spacing 9 --hole 1 --wall 3.1 --diameter"
    expect run_command("{command} 5.3").stdout
      .contains(" 5.3 mm\nDivisions: 4, and no pin moves more than 250 ms")
    expect run_command("{command} 5.2").stdout
      .contains(" 5.3 mm\nDivisions: 4, and no pin moves more than 0 ms")
  })
}

test "with no pins, none has moved" with scenarios {
  with_tool(() => {
    write_file("tune", "-:1/3 F4")
    expect run_command("tune comb -o box --spring 1 --divisions 2").stdout
      .contains("pitch\nDivisions: 2, and no pin moves more than 0 ms\nPlays")
  })
}

test "the line on divisions comes after those on size, and before the one on a longer turn"
    with scenarios {
  expected = """
    Scrap
    Notes: 4
    Pins: 3
    Unplaceable: 1
      F4 on beat 2 (line 2): the comb has no tooth of this pitch
    Cylinder: 157.080 mm around and 10.000 mm long
    Smallest diameter that fits every pin: 5.0 mm
    Divisions: 30, and no pin moves more than 55 ms
    The turn is 18 ms longer than the tune, to leave room for the last lift.
    Plays per winding: 2
      The first takes 2.1 s, at 94% of the written tempo.
      The last takes 2.3 s, at 88% of the written tempo.
      It stops after 6.0 s, 40% of the way through turn 3.

    """
  options = "--spring 5 --divisions 30 --diameter 50 --spacing 2.5 --hole 0.8"
  expect_report("title Scrap\nC4 F4:1/2 E4:19/8 G4:1/8\n", "C4 E4 G4\n", options, expected)
}

test "the table's last column is the division, and its beat and line are as written"
    with scenarios {
  with_tool(() => {
    write_file("tune", "C4:1/3 E4:1/3 G4:1/3 C5:3\n")
    write_file("comb", "C4 E4 G4 C5\n")
    expect run_command("tune comb -o box --spring 1 --divisions 40").exit_code == 0
    expect read_file("box/pins.csv") == """
      pin,tooth,pitch,degrees,beat,line,division
      1,1,C4,0.0000,1,1,0
      2,2,E4,27.0000,1 1/3,1,3
      3,3,G4,63.0000,1 2/3,1,7
      4,4,C5,90.0000,2,1,10

      """
    write_file("tune", "title Scrap\nC4 F4:1/2 E4:19/8 G4:1/8\n")
    write_file("comb", "C4 E4 G4\n")
    expect run_command("tune comb -o box --spring 1 --divisions 30 {some_sizes}").exit_code == 0
    expect read_file("box/pins.csv") == """
      pin,tooth,pitch,degrees,beat,line,around,along,division
      1,1,C4,0.0000,1,2,0.000,2.500,0
      2,2,E4,132.0000,2 1/2,2,57.596,5.000,11
      3,3,G4,336.0000,4 7/8,2,146.608,7.500,28

      """
  })
}

test "the sound, the plays and the dots are those of the table's divisions" (_seed: u64)
    with scenarios {
  with_tool(() => {
    (tempo, divisions) = (sim.one_of([240, 270, 330]), sim.one_of([2, 7, 12, 45, 360]))
    words = List.filled_by(6, _ => "{sim.one_of(["C5", "E5", "G5+C5"])}:{1 + Sim.below(3)}/7")
    write_file("tune", "tempo {tempo}\n{words.join(" ")}\nvoice\n-:3")
    write_file("comb", "C5 E5 G5 recovery=101 ring=50 load=20")
    divided = run_command("tune comb -o box --spring 2 --divisions {divisions}").stdout
    rows = read_file("box/pins.csv") else panic("it was written")
    write_file("drilled", tune_from_table(rows, tempo, 3, divisions))
    plain = run_command("drilled comb -o plain --spring 2").stdout
    expect plain.contains("Unplaceable: 0\nPlays")
    expect divided.cut_text("Plays").1 == plain.cut_text("Plays").1
    expect read_file_bytes("box/sound.wav") == read_file_bytes("plain/sound.wav")
    expect dots_in("box") == dots_in("plain")
  })
}
