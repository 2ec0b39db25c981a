// musicbox TUNE COMB --out FOLDER
//
// Only this module, destination.stet and outputs.stet use files.
import cli
import io
import system
import ./comb
import ./design { Design }
import ./destination { Destination }
import ./failure { Failure }
import ./options { Options }
import ./outputs
import ./source { Mistake }
import ./tune

fn read<T: Owned>(file: cli.File, parse: fn(Str) -> T fails Mistake) -> T {
  text = io.read_text(file.path()) catch e { fail Failure { exit_code: 2, message: "{e}" } }
  parse(text) catch mistake {
    place = if mistake.line is some(line) { "{file}:{line}" } else { "{file}" }
    fail Failure { exit_code: 1, message: "{place}: {mistake.message}" }
  }
}

spec fn has_checked_inputs(options: Options, folder: Path) -> Bool {
  (any Destination.refuse_to_overwrite(checked, input) returned _ {
    input == options.tune.path() and checked.path == folder
  })
    and any Destination.refuse_to_overwrite(checked, input) returned _ {
      input == options.comb.path() and checked.path == folder
    }
}

fn run(options: Options) {
  // No file is written or removed until both inputs have been checked against the outputs in that
  // folder.
  claim before outputs.save_sound(folder, _, _, _) { has_checked_inputs(options, folder.path) }
  claim before Destination.save_with(folder, _, _) { has_checked_inputs(options, folder.path) }
  claim before io.Folder.remove(_, _, _) { has_checked_inputs(options, options.out.path()) }

  // The folder is opened once, and files are only changed by the calls that keep to it.
  claim Destination.new.calls.size <= 1
  claim never uses files except [
    files.read,
    Destination.new,
    outputs.save_sound,
    Destination.save_with,
    io.Folder.remove,
  ]

  given_sizes = options.given_sizes()
  song = read(options.tune, text => tune.parse(text))
  teeth = read(options.comb, text => comb.parse(text))

  // The folder is made before the inputs are checked, since a path such as new/.. leads nowhere
  // until it's made.
  folder = Destination(options.out.path())
  folder.refuse_to_overwrite(options.tune.path())
  folder.refuse_to_overwrite(options.comb.path())

  planned = Design(song, teeth, options.lift, options.divisions, given_sizes)
  summary = outputs.save(folder, planned, options.spring)

  // The folder is given up first, since printing can wait on a pager.
  folder.finish(has_template: planned.fit is not none)
  io.write_stdout(summary)
}

fn main() -> u8 {
  options = cli.read<Options>("musicbox") catch e { return cli.report(e) }
  run(options) catch e {
    failure = match e {
      Failure(known) => known
      io.Error(moved) if moved.reason is :changed => Failure {
        exit_code: 3,
        message: "the output folder was moved during the run",
      }
      io.Error(unwritten) => Failure { exit_code: 3, message: "{unwritten}" }
    }

    return io.report(failure.exit_code, "musicbox: {system.unquoted_line(failure.message)}")
  }

  0
}
