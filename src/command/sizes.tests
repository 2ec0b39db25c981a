// Runs that give the cylinder's sizes.
import sim
import server/scenarios { read_file, read_file_bytes, run_command, write_file }
import ../main { exists, expect_report, failure, some_sizes, with_tool }
import ../sizes

test "a missing or wrong size is named, and nothing is written" with scenarios {
  with_tool(() => {
    for (options, name) in [
      ("--diameter 50 --spacing 2", "--hole"),
      ("--diameter 50 --hole 1", "--spacing"),
      ("--spacing 2 --hole 1", "--diameter"),
      ("--wall 0.1", "--diameter and --spacing and --hole"),
      ("--error 0.02", "--diameter and --spacing and --hole"),
      ("--diameter 50 --spacing 0.939 --hole 0.8", "--spacing"),
      ("--diameter 50 --spacing 2 --hole 1 --wall 0.5 --error 0.251", "--spacing"),
      ("--diameter 5 --spacing 4 --hole 10", "--hole"),
      ("--diameter 5 --spacing 4 --hole 10", "--spacing"),
      ("--diameter 4.999 --spacing 2 --hole 1", "--diameter"),
      ("--diameter 1000.001 --spacing 2 --hole 1", "--diameter"),
      ("--diameter 50.0001 --spacing 2 --hole 1", "--diameter"),
      ("--diameter wide --spacing 2 --hole 1", "--diameter"),
      ("--diameter 50 --spacing 0.099 --hole 0.05 --wall 0.001 --error 0.001", "--spacing"),
      ("--diameter 50 --spacing 50.001 --hole 1", "--spacing"),
      ("--diameter 50 --spacing 50 --hole 0.049", "--hole"),
      ("--diameter 50 --spacing 50 --hole 10.001", "--hole"),
      ("--diameter 50 --spacing 50 --hole 1 --wall 0", "--wall"),
      ("--diameter 50 --spacing 50 --hole 1 --wall 10.001", "--wall"),
      ("--diameter 50 --spacing 50 --hole 1 --error 0", "--error"),
      ("--diameter 50 --spacing 50 --hole 1 --error 1.001", "--error"),
    ] {
      result = run_command("tune comb -o box {options}")
      expect result.exit_code == 2 and result.stdout == "" and result.stderr.contains(name)
      expect not exists("box")
    }
  })
}

test "sizes at their limits are accepted" with scenarios {
  with_tool(() => {
    options = each(
      "--diameter 5 --spacing 0.1 --hole 0.05 --wall 0.001 --error 0.001",
      "--diameter 1000 --spacing 50 --hole 10 --wall 10 --error 1",
      "--diameter 50 --spacing 0.94 --hole 0.8",
    )
    expect run_command("tune comb -o box --spring 1 {options}").exit_code == 0
  })
}

test "a hole that's wider than a fifth of the diameter is refused" with scenarios {
  with_tool(() => {
    write_file("tune", "C4:1 C4:4\n")
    write_file("comb", "C4\n")
    (diameter, widest) = each(("5", "1.000"), ("14.999", "2.999"))
    expect run_command("tune comb -o box --spring 5 --diameter {diameter} --spacing 4 --hole 3")
      == failure(2, "--hole must be at most {widest}, which is a fifth of the diameter")
    expect not exists("box")
  })
}

test "a hole may be exactly a fifth of the diameter" with scenarios {
  expected = """
    Notes: 2
    Pins: 2
    Unplaceable: 0
    Cylinder: 47.124 mm around and 8.000 mm long
    Smallest diameter that fits every pin: 15.0 mm
    Plays per winding: 1
      The first takes 2.7 s, at 94% of the written tempo.
      It stops after 6.2 s, 96% of the way through turn 2.

    """
  options = "--spring 5 --diameter 15 --spacing 4 --hole 3"
  expect_report("C4:1 C4:4\n", "C4\n", options, expected)
}

test "the report gives the cylinder's size after the unplaceable notes" with scenarios {
  with_tool(() => {
    expect run_command("tune comb -o box --spring 1 {some_sizes}").stdout
      .contains("in time\nCylinder: 157.080 mm around and 10.000 mm long\n")
  })
}

test "a cylinder with room to spare keeps every pin" with scenarios {
  expected = """
    Notes: 4
    Pins: 4
    Unplaceable: 0
    Cylinder: 157.080 mm around and 10.000 mm long
    Smallest diameter that fits every pin: 5.0 mm
    Plays per winding: 2
      The first takes 2.1 s, at 94% of the written tempo.
      The last takes 2.3 s, at 88% of the written tempo.
      It stops after 6.3 s, 45% of the way through turn 3.

    """
  options = "--spring 5 --diameter 50 --spacing 2.5 --hole 0.8"
  expect_report("C4 E4 G4 E4\n", "C4 E4 G4\n", options, expected)
}

test "a hole with exactly enough room keeps its pin" with scenarios {
  expected = """
    Notes: 2
    Pins: 2
    Unplaceable: 0
    Cylinder: 157.080 mm around and 2.618 mm long
    Smallest diameter that fits every pin: 50.0 mm
    Plays per winding: 2
      The first takes 31.1 s, at 97% of the written tempo.
      The last takes 34.8 s, at 86% of the written tempo.
      It stops after 86.1 s, 27% of the way through turn 3.

    """
  options = "--spring 70 --diameter 50 --spacing 1.309 --hole 1.169"
  expect_report("C5:1/2 C5:119/2\n", "C5\n", options, expected)
}

test "a hole that's a micrometer too large loses its pin" with scenarios {
  expected = """
    Notes: 2
    Pins: 1
    Unplaceable: 1
      C5 on beat 1 1/2 (line 1): the cylinder is too small for its hole
    Cylinder: 157.080 mm around and 4.000 mm long
    Smallest diameter that fits every pin: 50.1 mm
    Plays per winding: 2
      The first takes 31.1 s, at 97% of the written tempo.
      The last takes 34.8 s, at 86% of the written tempo.
      It stops after 86.1 s, 27% of the way through turn 3.

    """
  options = "--spring 70 --diameter 50 --spacing 2 --hole 1.17"
  expect_report("C5:1/2 C5:119/2\n", "C5\n", options, expected)
}

test "a note that's unplaceable without sizes keeps its reason" with scenarios {
  expected = """
    Notes: 6
    Pins: 4
    Unplaceable: 2
      F4 on beat 3 (line 1): the comb has no tooth of this pitch
      E4 on beat 4 1/4 (line 1): no tooth of this pitch would recover in time
    Cylinder: 62.832 mm around and 8.000 mm long
    Smallest diameter that fits every pin: 17.2 mm
    Plays per winding: 2
      The first takes 31.1 s, at 97% of the written tempo.
      The last takes 34.8 s, at 86% of the written tempo.
      It stops after 86.1 s, 27% of the way through turn 3.

    """
  options = "--spring 70 --diameter 20 --spacing 2 --hole 0.6 --wall 0.2 --error 0.05"
  expect_report("A5:1/2 A5:1/2 A5 F4 E4:1/4 E4:227/4\n", "E4 A5 A5\n", options, expected)
}

test "a note that's too soon without sizes takes the room that a lost note leaves" with scenarios {
  expected = """
    Notes: 3
    Pins: 2
    Unplaceable: 1
      C5 on beat 1 1/2 (line 1): the cylinder is too small for its hole
    Cylinder: 157.080 mm around and 4.000 mm long
    Smallest diameter that fits every pin: 62.7 mm
    Plays per winding: 2
      The first takes 31.1 s, at 97% of the written tempo.
      The last takes 34.8 s, at 86% of the written tempo.
      It stops after 86.1 s, 27% of the way through turn 3.

    """
  expect_report(
    "C5:1/2 C5:1/4 C5:237/4\n",
    "C5\n",
    "--spring 70 --diameter 50 --spacing 2 --hole 1.5",
    expected,
  )
}

test "holes need room across the seam" with scenarios {
  expected = """
    Notes: 3
    Pins: 2
    Unplaceable: 1
      C5 on beat 1 (line 1): the cylinder is too small for its hole
    Cylinder: 79.796 mm around and 6.000 mm long
    Smallest diameter that fits every pin: 28.3 mm
    Plays per winding: 2
      The first takes 31.1 s, at 97% of the written tempo.
      The last takes 34.8 s, at 86% of the written tempo.
      It stops after 86.1 s, 27% of the way through turn 3.

    """
  options = "--spring 70 --diameter 25.4 --spacing 2 --hole 0.6"
  expect_report("C5:59/2 E5:30 C5:1/2\n", "C5 E5\n", options, expected)
}

test "the reason and the smallest diameter follow a repeat that's exactly on time" with scenarios {
  expected = """
    Notes: 2
    Pins: 1
    Unplaceable: 1
      A5 on beat 1 1/2 (line 2): the cylinder is too small for its hole
    Cylinder: 78.540 mm around and 4.000 mm long
    Smallest diameter that fits every pin: over 1000 mm
    Plays per winding: 4
      The first takes 1.2 s, at 94% of the written tempo.
      The last takes 1.6 s, at 72% of the written tempo.
      It stops after 6.2 s, 20% of the way through turn 5.

    """
  options = "--spring 5 --diameter 25 --spacing 2 --hole 0.6"
  expect_report("tempo 90\n-:1/2 A5 A5:1/4\n", "A5 recovery=420\n", options, expected)
}

test "no diameter fits a tooth that has no time to spare for the error" with scenarios {
  expected = """
    Notes: 3
    Pins: 2
    Unplaceable: 1
      C5 on beat 1 1/2 (line 1): the cylinder is too small for its hole
    Cylinder: 314.159 mm around and 6.000 mm long
    Smallest diameter that fits every pin: over 1000 mm
    The turn is 18 ms longer than the tune, to leave room for the last lift.
    Plays per winding: 3
      The first takes 1.1 s, at 93% of the written tempo.
      The last takes 1.2 s, at 88% of the written tempo.
      It stops after 5.0 s, 86% of the way through turn 4.

    """
  options = "--spring 4 --diameter 100 --spacing 2 --hole 0.3 --error 0.001"
  expect_report("C5:1/2 C5:11/8 E5:1/8\n", "C5 recovery=170\nE5\n", options, expected)
}

test "the smallest diameter is a step that allows the hole" with scenarios {
  expected = """
    Notes: 2
    Pins: 2
    Unplaceable: 0
    Cylinder: 78.540 mm around and 6.000 mm long
    Smallest diameter that fits every pin: 5.1 mm
    Plays per winding: 2
      The first takes 2.1 s, at 95% of the written tempo.
      The last takes 2.3 s, at 89% of the written tempo.
      It stops after 6.2 s, 45% of the way through turn 3.

    """
  options = "--spring 5 --diameter 25 --spacing 2 --hole 1.01"
  expect_report("C4:2 E4:2\n", "C4 E4\n", options, expected)
}

test "the smallest diameter is accepted, and a step less is refused or costs a note" (_seed: u64)
    with scenarios {
  with_tool(() => {
    write_file("tune", "C5 C5:{1 + Sim.below(sim.one_of([4, 60]))}")
    write_file("comb", "C5 ring=10")
    hole = sizes.Millimeters.units(50 + Sim.below(sim.one_of([2000, 9951])))
    command = "tune comb -o box --spring 1 --spacing 50 --hole {hole} --diameter"
    line = run_command("{command} 1000").stdout.cut_text("every pin: ").1 else panic("it's there")
    least = sizes.Millimeters.read(line.cut(' ').0) else panic("one fits")
    expect least >= hole * 5 and run_command("{command} {least}").stdout.contains("Pins: 2\n")

    less = least - 0.1
    below = run_command("{command} {less}")
    if less < 5 or less < hole * 5 {
      expect below.exit_code == 2
    } else {
      expect below.stdout.contains("too small for its hole")
    }
  })
}

test "with sizes, the table gives each hole's place in millimeters" with scenarios {
  with_tool(() => {
    write_file("tune", "C4 E4 G4 E4\n")
    write_file("comb", "C4 E4 G4\n")
    expect run_command("tune comb -o box --spring 1 {some_sizes}").exit_code == 0
    expect read_file("box/pins.csv") == """
      pin,tooth,pitch,degrees,beat,line,around,along
      1,1,C4,0.0000,1,1,0.000,2.500
      2,2,E4,90.0000,2,1,39.270,5.000
      3,3,G4,180.0000,3,1,78.540,7.500
      4,2,E4,270.0000,4,1,117.810,5.000

      """
  })
}

test "the picture, the sound and the plays are those of the pins that fit" with scenarios {
  with_tool(() => {
    write_file("comb", "C5 ring=300 load=60")
    write_file("tune", "C5:1/2 C5:7/2")
    write_file("fewer", "C5:4")
    small = "--diameter 5 --spacing 3 --hole 1 --wall 1.1"
    sized = run_command("tune comb -o box --spring 4 {small}").stdout
    plain = run_command("fewer comb -o plain --spring 4").stdout
    expect sized.contains("  C5 on beat 1 1/2 (line 1): the cylinder is too small for its hole\n")
    expect sized.cut_text("Plays").1 == plain.cut_text("Plays").1
    expect read_file_bytes("box/sound.wav") == read_file_bytes("plain/sound.wav")
    picture = read_file("box/pins.svg") else panic("it was written")
    expect picture.count("<circle") == 1 and picture.count("<path") == 1
  })
}
