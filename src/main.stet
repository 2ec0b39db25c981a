// musicbox TUNE COMB --out FOLDER
//
// Only this module uses files. It exits with 1 for a mistake in the tune or the comb, with 2 for a
// wrong option or a file that can't be read, and with 3 if its output couldn't be written.
import cli
import io
import system
import ./chart
import ./comb { Milliseconds }
import ./cylinder
import ./drawing
import ./drive { Seconds }
import ./report
import ./sound
import ./source { Mistake }
import ./tune

// Pins a music box's cylinder for a tune, and plays it until the spring runs down.
data Options {
  tune: cli.File,
  comb: cli.File,
  out: cli.File,            // the folder to write to
  lift: Milliseconds = 80,  // how long a pin lifts its tooth, at the written tempo
  spring: Seconds = 180,    // how long one winding would last, at the written tempo
}

Options is cli.Cli {
  tune as "TUNE",
  comb as "COMB",
  out as "-o --out FOLDER",
  lift as "--lift MS",
  spring as "--spring SECONDS"
}

data Failure { exit_code: u8, message: Text }

const output_names: List<Text> = ["pins.csv", "pins.svg", "sound.wav", "report.txt"]

fn read<T: Owned>(file: cli.File, parse: fn(Str) -> T fails Mistake) -> T {
  text = io.read_text(file.path()) catch e { fail Failure { exit_code: 2, message: "{e}" } }
  parse(text) catch mistake {
    place = if mistake.line is some(line) { "{file}:{line}" } else { "{file}" }
    fail Failure { exit_code: 1, message: "{place}: {mistake.message}" }
  }
}

fn refuse_to_overwrite(input: Path, folder: Path) {
  for name in output_names {
    output: Path = "{folder}/{name}"
    if io.exists(output) and io.is_same_file(input, output) {
      fail Failure { exit_code: 2, message: "writing {name} would overwrite an input" }
    }
  }
}

fn run(options: Options) {
  song = read(options.tune, text => tune.parse(text))
  teeth = read(options.comb, text => comb.parse(text))

  // The folder comes first, since a path such as new/.. leads nowhere until it's made.
  folder = options.out.path()
  io.make_folders(folder)
  refuse_to_overwrite(options.tune.path(), folder)
  refuse_to_overwrite(options.comb.path(), folder)

  pinned = cylinder.pin(song, teeth, options.lift)
  measured = sound.measure(pinned, options.spring)
  summary = report.pinning(song, pinned) + report.plays(pinned, measured.winding)
  header = sound.header(measured.samples) catch _ {
    fail Failure { exit_code: 3, message: "the sound is too long for a WAV file: shorten --spring" }
  }

  io.save_with("{folder}/sound.wav", write => {
    write(header)
    sound.write_samples(pinned, options.spring, measured.peak, write)
  })

  io.save("{folder}/pins.csv", chart.csv(song, pinned))
  io.save("{folder}/pins.svg", drawing.svg(song, pinned))
  io.save("{folder}/report.txt", summary)
  io.write_stdout(summary)
}

fn main() -> u8 {
  options = cli.read<Options>("musicbox") catch e { return cli.report(e) }
  run(options) catch e {
    failure = match e {
      Failure(known) => known
      io.Error(unwritten) => Failure { exit_code: 3, message: "{unwritten}" }
    }

    return io.report(failure.exit_code, "musicbox: {system.unquoted_line(failure.message)}")
  }

  0
}
