// Notes that come too soon for their tooth, or only just in time.
import server/scenarios { read_file, run_command, write_file }
import ../main { expect_report, with_tool }

const on_time = "tempo 180\n-:1/2 C4:13/4 C4:1/4\n"

test "a shorter lift leaves room for a faster repeat" with scenarios {
  with_tool(() => {
    expect run_command("tune comb -o box --spring 4 --lift 25").stdout.contains("Pins: 4\n")
  })
}

test "a repeat that's exactly on time across the seam gets its pin" with scenarios {
  expected = """
    Notes: 2
    Pins: 2
    Unplaceable: 0
    Plays per winding: 2
      The first takes 1.4 s, at 94% of the written tempo.
      The last takes 1.5 s, at 92% of the written tempo.
      It stops after 5.0 s, 94% of the way through turn 3.

    """
  expect_report(on_time, "C4 recovery=170\n", "--spring 4", expected)
}

test "the table has both pins of a repeat that's exactly on time" with scenarios {
  with_tool(() => {
    write_file("tune", on_time)
    write_file("comb", "C4 recovery=170\n")
    expect run_command("tune comb -o box --spring 1").exit_code == 0
    expect read_file("box/pins.csv")
      == "pin,tooth,pitch,degrees,beat,line\n1,1,C4,45.0000,1 1/2,2\n2,1,C4,337.5000,4 3/4,2\n"
  })
}

test "a repeat that's a millisecond early across the seam is listed" with scenarios {
  expected = """
    Notes: 2
    Pins: 1
    Unplaceable: 1
      C4 on beat 1 1/2 (line 2): no tooth of this pitch would recover in time
    Plays per winding: 2
      The first takes 1.4 s, at 94% of the written tempo.
      The last takes 1.5 s, at 92% of the written tempo.
      It stops after 5.0 s, 94% of the way through turn 3.

    """
  expect_report(on_time, "C4 recovery=171\n", "--spring 4", expected)
}

test "of two equal silences, the note that ends the first gets the tooth" with scenarios {
  expected = """
    Notes: 2
    Pins: 1
    Unplaceable: 1
      C5 on beat 4 (line 2): no tooth of this pitch would recover in time
    Plays per winding: 2
      The first takes 2.8 s, at 95% of the written tempo.
      The last takes 3.2 s, at 85% of the written tempo.
      It stops after 7.5 s, 20% of the way through turn 3.

    """
  expect_report("tempo 90\n- C5:2 C5\n", "C5 recovery=2000\n", "--spring 6", expected)
}

test "the ninth fast note is listed on four duplicate teeth" with scenarios {
  expected = """
    Notes: 9
    Pins: 8
    Unplaceable: 1
      C4 on beat 2 1/3 (line 1): no tooth of this pitch would recover in time
    Plays per winding: 5
      The first takes 0.8 s, at 90% of the written tempo.
      The last takes 1.1 s, at 66% of the written tempo.
      It stops after 5.0 s, 18% of the way through turn 6.

    """
  expect_report("C4:1/6 ".repeat(9), "C4 C4 C4 C4\n", "--spring 4", expected)
}

test "one pitch in two voices needs two teeth, however it's spelled" with scenarios {
  expected = """
    Notes: 4
    Pins: 3
    Unplaceable: 1
      A#4 on beat 1 (line 3): no tooth of this pitch would recover in time
    Plays per winding: 2
      The first takes 2.1 s, at 94% of the written tempo.
      The last takes 2.3 s, at 89% of the written tempo.
      It stops after 6.2 s, 45% of the way through turn 3.

    """
  expect_report("Bb4:2 Eb5:2\nvoice\nA#4:2 D#5:2\n", "A#4 Eb5 D#5\n", "--spring 5", expected)
}
