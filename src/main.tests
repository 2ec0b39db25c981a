// These tests run the real main on a simulated machine. Those in command/ do too, with a file for
// each subject, and share the helpers here.
import sim
import server/scenarios { CommandResult, read_file, read_file_bytes, run_command, write_file }

const scrap = "title Scrap\ntempo 240\nC5+F5:1/2 C5:1/2 E5:1/2 E5:3/2\n"
pub const some_sizes = "--diameter 50 --spacing 2.5 --hole 0.8"

// The machine starts with the files `tune` and `comb`.
pub fn with_tool(scene: fn()) {
  scenarios.run(main, autostart: false, files: [("tune", scrap), ("comb", "C5 C5 E5\n")], scene)
}

pub fn failure(exit_code: u8, message: Str) -> CommandResult {
  CommandResult { exit_code, stderr: "musicbox: {message}\n" }
}

// Expects this report both printed and saved.
pub fn expect_report(tune_text: Str, comb_text: Str, options: Str, expected: Str) {
  with_tool(() => {
    write_file("tune", tune_text)
    write_file("comb", comb_text)
    expect run_command("tune comb --out box {options}") == CommandResult { stdout: expected }
    expect read_file("box/report.txt") == expected
  })
}

// Does a file operation on the machine's disk, where it has to succeed.
pub fn on_disk<R>(operation: fn() -> R fails io.Error) -> R {
  scenarios.main_host().run_function(() => operation() catch e { panic("{e}") })
}

pub fn exists(path: Path) -> Bool { on_disk(() => io.exists(path)) }

test "it writes the chart and the report" with scenarios {
  with_tool(() => {
    expected = """
      Scrap
      Notes: 5
      Pins: 3
      Unplaceable: 2
        F5 on beat 1 (line 3): the comb has no tooth of this pitch
        E5 on beat 2 1/2 (line 3): no tooth of this pitch would recover in time
      Plays per winding: 5
        The first takes 0.8 s, at 92% of the written tempo.
        The last takes 1.1 s, at 69% of the written tempo.
        It stops after 5.0 s, 21% of the way through turn 6.

      """
    expect run_command("tune comb -o box --spring 4") == CommandResult { stdout: expected }
    expect read_file("box/report.txt") == expected
    expect read_file("box/pins.svg")?.count("<circle") == 3
    expect read_file("box/pins.csv") == """
      pin,tooth,pitch,degrees,beat,line
      1,1,C5,0.0000,1,3
      2,2,C5,60.0000,1 1/2,3
      3,3,E5,120.0000,2,3

      """
  })
}

test "it writes a WAV file of the length that its header gives" with scenarios {
  with_tool(() => {
    expect run_command("tune comb -o box --spring 1").exit_code == 0
    wav = read_file_bytes("box/sound.wav") else panic("it was written")
    expect wav.starts_with("RIFF") and wav.size > 96_000
    expect wav.le32(4) == u32(wav.size - 8) and wav.le32(40) == u32(wav.size - 44)
  })
}

test "a turn that the spring can't finish isn't a play" with scenarios {
  with_tool(() => {
    write_file("long", "C5:8")
    expect run_command("long comb -o box --spring 2").stdout
      .ends_with("Plays per winding: 0\n  It stops after 2.5 s, 49% of the way through turn 1.\n")
  })
}

test "each kind of failure has its message and exit code" with scenarios {
  with_tool(() => {
    write_file("bad", "C5\nH5")
    write_file("empty", "")
    expect run_command("tune bad -o box --spring 4")
      == failure(1, "bad:2: 'H5' isn't a pitch, such as F#4")
    expect run_command("empty comb -o box --spring 4") == failure(1, "empty: the tune has no notes")
    expect run_command("x comb -o box --spring 4") == failure(2, "\"x\": no such file or folder")
    expect run_command("tune comb -o box --lift 0").exit_code == 2
    expect run_command("tune comb -o box --spring 3601").exit_code == 2
    expect read_file("box/pins.csv") is none
    expect run_command("tune comb -o bad").exit_code == 3
  })
}
