// musicbox TUNE COMB --out FOLDER
//
// Only this module and destination.stet use files.
import cli
import io
import system
import tasks
import ./chart
import ./comb
import ./cylinder { Cylinder }
import ./design { Design }
import ./destination { Destination }
import ./drawing
import ./drive { Seconds }
import ./failure { Failure }
import ./movement { Winding }
import ./options { Options }
import ./report
import ./ringing { Ringing }
import ./sound
import ./source { Mistake }
import ./template
import ./tune

fn read<T: Owned>(file: cli.File, parse: fn(Str) -> T fails Mistake) -> T {
  text = io.read_text(file.path()) catch e { fail Failure { exit_code: 2, message: "{e}" } }
  parse(text) catch mistake {
    place = if mistake.line is some(line) { "{file}:{line}" } else { "{file}" }
    fail Failure { exit_code: 1, message: "{place}: {mistake.message}" }
  }
}

// Replaces sound.wav whole and durably, as `io.save` would, but from every core. Once it's all
// written, `afterward` runs while the disk catches up.
fn save_sound(
  folder: Destination,
  pinned: Cylinder,
  spring: Seconds,
  afterward: fn() fails io.Error,
) -> Winding {
  tones = Ringing(pinned, spring)
  measured = sound.measure(pinned, tones, spring)
  header = sound.header(measured.samples) catch _ {
    fail Failure { exit_code: 3, message: "the sound is too long for a WAV file: shorten --spring" }
  }

  if folder.is_special("sound.wav") {
    folder.save_with("{folder.path}/sound.wav", write => {
      write(header)
      sound.write_samples_in_order(pinned, tones, spring, measured.peak, write)
    })

    afterward()
    return measured.winding
  }

  folder.save_in_any_order("sound.wav", file => {
    // This only makes the writes quicker, and they report any lack of space themselves.
    _ = Disk.reserve(file, 0, sound.file_size(measured.samples))
    file.write_at(0, header)

    // The disk takes nearly as long as the mixing, so it's kept busy instead of left to the end.
    sound.write_samples(
      pinned,
      tones,
      spring,
      measured.peak,
      (at, bytes) => file.write_at(at, bytes),
      () => {
        file.sync()
        tasks.sleep(1ms) == :woke
      },
    )
  }, afterward)

  measured.winding
}

spec fn has_checked_inputs(options: Options, folder: Path) -> Bool {
  (any Destination.refuse_to_overwrite(checked, input) returned _ {
    input == options.tune.path() and checked.path == folder
  })
    and any Destination.refuse_to_overwrite(checked, input) returned _ {
      input == options.comb.path() and checked.path == folder
    }
}

fn run(options: Options) {
  // No file is written or removed until both inputs have been checked against the outputs in that
  // folder.
  claim before save_sound(folder, _, _, _) { has_checked_inputs(options, folder.path) }
  claim before Destination.save_with(folder, _, _) { has_checked_inputs(options, folder.path) }
  claim before io.Folder.remove(_, _, _) { has_checked_inputs(options, options.out.path()) }

  // The folder is opened once, and files are only changed by the calls that keep to it.
  claim Destination.new.calls.size <= 1
  claim never uses files except [
    files.read,
    Destination.new,
    save_sound,
    Destination.save_with,
    io.Folder.remove,
  ]

  given_sizes = options.given_sizes()
  song = read(options.tune, text => tune.parse(text))
  teeth = read(options.comb, text => comb.parse(text))

  // The folder comes first, since a path such as new/.. leads nowhere until it's made.
  folder = Destination(options.out.path())
  folder.refuse_to_overwrite(options.tune.path())
  folder.refuse_to_overwrite(options.comb.path())

  planned = Design(song, teeth, options.lift, options.divisions, given_sizes)
  face = planned.fit?.face
  winding = save_sound(folder, planned.pinned, options.spring, () => {
    folder.save_with(
      "{folder.path}/pins.csv",
      write => chart.write_csv(planned.song, planned.pinned, face, text => write(text)),
    )
    folder.save_with(
      "{folder.path}/pins.svg",
      write => drawing.write_svg(planned.song, planned.pinned, text => write(text)),
    )
    if face is some(real) {
      folder.save_with(
        "{folder.path}/template.svg",
        write => template.write_svg(planned.song, planned.pinned, real, text => write(text)),
      )
    }
  })

  summary = report.summary(planned, winding)
  folder.save_with("{folder.path}/report.txt", write => write(summary))

  // The folder is given up first, since printing can wait on a pager.
  folder.finish(has_template: face is not none)
  io.write_stdout(summary)
}

fn main() -> u8 {
  options = cli.read<Options>("musicbox") catch e { return cli.report(e) }
  run(options) catch e {
    failure = match e {
      Failure(known) => known
      io.Error(moved) if moved.reason is :changed => Failure {
        exit_code: 3,
        message: "the output folder was moved during the run",
      }
      io.Error(unwritten) => Failure { exit_code: 3, message: "{unwritten}" }
    }

    return io.report(failure.exit_code, "musicbox: {system.unquoted_line(failure.message)}")
  }

  0
}
