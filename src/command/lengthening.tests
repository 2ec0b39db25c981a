// The report's line about a turn that's longer than its tune.
import sim
import server/scenarios { read_file, run_command, write_file }
import ../main { expect_report, with_tool }

const white_keys = "C4 D4 E4 F4 G4 A4 B4\n"

// Returns a tune's voices, and the 420ths of a beat from the start of its last note to its end.
fn any_ending() -> (Text, Int) {
  var text = "", last_start = 0, end = 0
  for _ in 0..=Sim.below(3) {
    text.add("voice\n")
    var now = 0
    for step in 0..=Sim.below(4) {
      // The comb has no F5.
      word = if step == 0 { "C5" } else { sim.one_of(["C5", "C5+E5", "F5", "-"]) }
      length = 1 + Sim.below(sim.one_of([4, 420]))
      text.add("{word}:{length}/420\n")
      if word != "-" { last_start = max(last_start, now) }
      now += length
    }

    end = max(end, now)
  }

  (text, end - last_start)
}

test "the report says how much longer the turn is than the tune" with scenarios {
  expected = """
    Notes: 7
    Pins: 7
    Unplaceable: 0
    The turn is 43 ms longer than the tune, to leave room for the last lift.
    Plays per winding: 3
      The first takes 1.3 s, at 93% of the written tempo.
      The last takes 1.7 s, at 74% of the written tempo.
      It stops after 5.2 s, 16% of the way through turn 4.

    """
  expect_report(
    "tempo 200\nC4 D4 E4 F4:1/2 G4:1/4 A4:1/8 B4:1/8\n",
    white_keys,
    "--spring 4 --lift 80",
    expected,
  )
}

test "the turn is longer even if its last note is unplaceable" with scenarios {
  expected = """
    Notes: 3
    Pins: 2
    Unplaceable: 1
      C5 on beat 2 7/8 (line 2): the comb has no tooth of this pitch
    The turn is 18 ms longer than the tune, to leave room for the last lift.
    Plays per winding: 3
      The first takes 1.1 s, at 93% of the written tempo.
      The last takes 1.2 s, at 88% of the written tempo.
      It stops after 5.0 s, 86% of the way through turn 4.

    """
  expect_report("tempo 120\nC4 E4:7/8 C5:1/8\n", white_keys, "--spring 4 --lift 80", expected)
}

test "the turn isn't longer if the last lift ends exactly with the tune" with scenarios {
  expected = """
    Notes: 2
    Pins: 2
    Unplaceable: 0
    Plays per winding: 5
      The first takes 0.8 s, at 92% of the written tempo.
      The last takes 1.2 s, at 63% of the written tempo.
      It stops after 4.9 s, 7% of the way through turn 6.

    """
  expect_report("tempo 90\nC4 D4:3/20\n", white_keys, "--spring 4 --lift 100", expected)
}

test "the last lift may be in any voice, and a whole millisecond isn't rounded up" with scenarios {
  expected = """
    Notes: 3
    Pins: 3
    Unplaceable: 0
    The turn is 75 ms longer than the tune, to leave room for the last lift.
    Plays per winding: 3
      The first takes 1.3 s, at 93% of the written tempo.
      The last takes 1.5 s, at 79% of the written tempo.
      It stops after 4.7 s, 16% of the way through turn 4.

    """
  expect_report(
    "tempo 120\nC4:2 G4:1/8\nvoice\nE4:9/4\n",
    white_keys,
    "--spring 4 --lift 200",
    expected,
  )
}

test "the turn isn't longer if a rest leaves room for the last lift" with scenarios {
  expected = """
    Notes: 3
    Pins: 3
    Unplaceable: 0
    Plays per winding: 5
      The first takes 0.8 s, at 92% of the written tempo.
      The last takes 0.9 s, at 76% of the written tempo.
      It stops after 4.9 s, 48% of the way through turn 6.

    """
  expect_report("tempo 200\nC4 D4 E4:1/8 -:1/4\n", white_keys, "--spring 4 --lift 80", expected)
}

// The expected answer is worked out in exact fractions, apart from the cylinder's nanoseconds.
test "the report gives the turn's extra time exactly when it has any" (_seed: u64) with scenarios {
  with_tool(() => {
    (voices, tail) = any_ending()
    tempo = sim.one_of([120, 200, 1000, 1 + Sim.below(10_000)])
    (parts_per_ms, tail_parts) = (tempo * 420, tail * 60_000)
    close = tail_parts / parts_per_ms + Sim.below(4) - 1
    lift = sim.one_of([close.clamp(1, 60_000), 1 + Sim.below(60_000)])
    extra_parts = lift * parts_per_ms - tail_parts
    var expected = List<Text>()
    if extra_parts > 0 {
      extra = extra_parts.ceil_div(parts_per_ms)
      expected.push("The turn is {extra} ms longer than the tune, to leave room for the last lift.")
    }

    write_file("tune", "tempo {tempo}\n{voices}")
    write_file("comb", "C5 E5 ring=10")
    result = run_command("tune comb -o box --spring 1 --lift {lift}")
    expect result.exit_code == 0 and read_file("box/report.txt") == result.stdout
    expect result.stdout.lines().filter(line => line.contains("longer")).join("\n")
      == expected.join("\n")
    for line in expected {
      expect result.stdout.contains("\n{line}\nPlays per winding: ")
    }
  })
}
