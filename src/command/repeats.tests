// Notes that come too soon for their tooth, or only just in time.
import server/scenarios { read_file, run_command, write_file }
import ../main { expect_report, with_tool }

const on_time = "tempo 180\n-:1/2 C4:13/4 C4:1/4\n"

test "a shorter lift leaves room for a faster repeat" with scenarios {
  with_tool(() => {
    expect run_command("tune comb -o box --spring 4 --lift 25").stdout.contains("Pins: 4\n")
  })
}

test "a repeat that's exactly on time across the seam gets its pin" with scenarios {
  expected = """
    Notes: 2
    Pins: 2
    Unplaceable: 0
    Plays per winding: 2
      The first takes 1.4 s, at 94% of the written tempo.
      The last takes 1.5 s, at 92% of the written tempo.
      It stops after 5.0 s, 94% of the way through turn 3.

    """
  expect_report(on_time, "C4 recovery=170\n", "--spring 4", expected)
}

test "the table has both pins of a repeat that's exactly on time" with scenarios {
  with_tool(() => {
    write_file("tune", on_time)
    write_file("comb", "C4 recovery=170\n")
    expect run_command("tune comb -o box --spring 1").exit_code == 0
    expect read_file("box/pins.csv")
      == "pin,tooth,pitch,degrees,beat,line\n1,1,C4,45.0000,1 1/2,2\n2,1,C4,337.5000,4 3/4,2\n"
  })
}

test "a repeat that's a millisecond early across the seam is listed" with scenarios {
  expected = """
    Notes: 2
    Pins: 1
    Unplaceable: 1
      C4 on beat 1 1/2 (line 2): no tooth of this pitch would recover in time
    Plays per winding: 2
      The first takes 1.4 s, at 94% of the written tempo.
      The last takes 1.5 s, at 92% of the written tempo.
      It stops after 5.0 s, 94% of the way through turn 3.

    """
  expect_report(on_time, "C4 recovery=171\n", "--spring 4", expected)
}
