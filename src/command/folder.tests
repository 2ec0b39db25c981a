// The output folder: guarding the inputs, links, stale templates, failing disks, other runs and
// moves.
import file_details
import io
import random
import sim
import system
import server/scenarios { read_file, read_file_bytes, run_command, write_file }
import ../main { exists, failure, on_disk, some_sizes, with_tool }

const every_output = ["pins.csv", "pins.svg", "report.txt", "sound.wav", "template.svg"]

// Unlike `read_file`, this follows links.
fn contents_of(folder: Path, name: Str) -> List<u8>? {
  on_disk(() => io.read("{folder}/{name}") catch io.Error { reason: :missing, .. } { return none })
}

// Returns every name in the folder, hidden or not, with the contents that it leads to.
fn files_in(folder: Path) -> List<(Text, List<u8>?)> {
  on_disk(() => io.list_names(folder)).map(name => (name, contents_of(folder, name)))
}

fn link(target: Str, at: Path) {
  on_disk(() => file_details.make_symlink(system.any_path(target), at))
}

fn set_mode(folder: Path, mode: Int) { on_disk(() => file_details.chmod(folder, mode)) }

// Runs the command, and just before this file operation of its, moves box to kept and fills a new
// box. Returns its exit code, or none if it had ended by then.
fn run_while_moving(command: Str, operation: Int) -> Int? {
  (result, moved) = sim.pause_at_file_operation(
    operation,
    1m,
    () => run_command(command),
    _ => {
      on_disk(() => io.rename("box", "kept"))
      for name in every_output { write_file("box/{name}", "new") }
    },
  )

  if moved is none { none } else { result.exit_code }
}

fn remove_both_folders() {
  for folder in ["box", "kept"] { on_disk(() => io.remove_tree("./{folder}")) }
}

// The names come from a real run, so an output that the check doesn't know of would be tried too.
test "an input is never overwritten" with scenarios {
  with_tool(() => {
    expect run_command("tune comb -o box --spring 1 {some_sizes}").exit_code == 0
    names = on_disk(() => io.list_names("box"))
    expect names.size >= 5
    for name in names {
      write_file(name, "C5")
      refusal = failure(2, "writing {name} would overwrite an input")
      expect run_command("{name} comb -o .") == refusal
      expect run_command("tune ./{name} -o .") == refusal
      expect run_command("{name} comb -o . {some_sizes}") == refusal
      expect run_command("tune ./{name} -o . {some_sizes}") == refusal
      expect read_file(name) == "C5"
    }
  })
}

test "a tune in the template's place isn't removed as a stale template" with scenarios {
  with_tool(() => {
    write_file("box/template.svg", "C4 E4\n")
    write_file("comb", "C4 E4\n")
    expect run_command("box/template.svg comb --out box --spring 4")
      == failure(2, "writing template.svg would overwrite an input")
    expect read_file("box/template.svg") == "C4 E4\n"
  })
}

test "a file in the folder's place is named, and is left as it was" with scenarios {
  with_tool(() => {
    write_file("tune", "C4 E4\n")
    write_file("comb", "C4 E4\n")
    write_file("box", "mine\n")
    result = run_command("tune comb --out box --spring 4")
    expect result.exit_code == 3 and result.stdout == "" and result.stderr.contains("box")
    expect read_file("box") == "mine\n"
  })
}

test "it succeeds exactly when no link makes it lose an output" (seed: u64) with scenarios {
  with_tool(() => {
    write_file("comb", "C5 ring=10")
    options = sim.one_of(["--spring 1", "--spring 1 {some_sizes}"])
    expect run_command("tune comb -o plain {options}").exit_code == 0
    is_sized = options.contains("--diameter")

    // Each output is an ordinary file, or a link to a later one, an old file or a missing one.
    var rng = random.new(seed)
    var names = every_output
    rng.shuffle(edit names)
    write_file("box/old", "")
    for index, name in names {
      target = sim.one_of(names[index..] + ["old", "missing"])
      if target != name { link(target, "box/{name}") }
    }

    result = run_command("tune comb -o box {options}")
    has_all = names.all(name => contents_of("box", name) == contents_of("plain", name))
    expect result.exit_code == if has_all { 0 } else { 3 }
    expect exists("box/template.svg") == is_sized
  })
}

test "a run without sizes removes the template, unless it fails" with scenarios {
  with_tool(() => {
    expect run_command("tune comb -o box --spring 1 {some_sizes}").exit_code == 0
    picture = read_file("box/template.svg")
    expect picture?.count("<circle") == 4  // The first of the three pins is on the seam.

    write_file("bad", "H5")
    expect run_command("bad comb -o box --spring 1").exit_code == 1
    expect run_command("tune comb -o box --spring 1 --wall 1").exit_code == 2
    scenarios.main_host().edit_disk(disk => { disk.free_bytes = 300_000 })
    expect run_command("tune comb -o box --spring 8").exit_code == 3
    expect read_file("box/template.svg") == picture

    scenarios.main_host().edit_disk(disk => { disk.free_bytes = 30_000_000 })
    expect run_command("tune comb -o box --spring 1").exit_code == 0
    expect not exists("box/template.svg")
  })
}

test "a run without sizes removes what a killed run left of its template" with scenarios {
  with_tool(() => {
    write_file("box/.template.svg.cbb143941ea06723.saving~", "<svg")
    write_file("box/.template.svg.swp", "mine")
    expect run_command("tune comb -o box --spring 1").exit_code == 0
    expect not exists("box/.template.svg.cbb143941ea06723.saving~")
    expect exists("box/.template.svg.swp")
  })
}

test "a folder in the template's place isn't removed or replaced" with scenarios {
  with_tool(() => {
    write_file("box/template.svg/mine", "C5")
    expect run_command("box/template.svg/mine comb -o box --spring 1").exit_code == 0
    expect run_command("tune comb -o box --spring 1 {some_sizes}").exit_code == 3
    expect read_file("box/template.svg/mine") == "C5"
  })
}

test "a full disk is reported, and leaves the old sound" with scenarios {
  with_tool(() => {
    expect run_command("tune comb -o box --spring 1").exit_code == 0
    before = read_file_bytes("box/sound.wav")
    scenarios.main_host().edit_disk(disk => { disk.free_bytes = 300_000 })
    result = run_command("tune comb -o box --spring 8")
    expect result.exit_code == 3 and result.stderr.starts_with("musicbox: \"box/sound.wav\": ")
    expect read_file_bytes("box/sound.wav") == before
  })
}

test "the sound is replaced whole or not at all, whatever fails" with scenarios {
  set_time_limit(120s)
  with_tool(() => {
    write_file("comb", "C5 ring=10")
    expect run_command("tune comb -o box --spring 1 --lift 20").exit_code == 0
    others: List<Text> = ["box/pins.csv", "box/pins.svg", "box/report.txt"]
    scenarios.check_all_or_nothing("tune comb -o box --spring 8", ignored_files: others)
  })
}

// It pauses one run before each of its file operations in turn, while the other runs.
test "two runs into one folder end as if one had followed the other" with scenarios {
  with_tool(() => {
    write_file("comb", "C5 E5 ring=10")
    write_file("other", "E5 C5")
    scenarios.check_concurrent("tune comb -o box --spring 1", "other comb -o box --spring 1")
  })
}

test "a run with sizes and one without leave the template of whichever came last" with scenarios {
  with_tool(() => {
    write_file("comb", "C5 E5 ring=10")
    command = "tune comb -o box --spring 1"
    scenarios.check_concurrent("{command} {some_sizes}", command)
  })
}

test "a folder that can't be locked is still written" with scenarios {
  with_tool(() => {
    write_file("box/report.txt", "old")
    write_file("box/template.svg", "old")
    match each("no locks", "write only") {
      "no locks" => scenarios.main_host().edit_disk(disk => { disk.has_flock = false })
      else => set_mode("box", 0o300)
    }

    result = run_command("tune comb -o box --spring 1")
    expect result.exit_code == 0 and read_file("box/report.txt") == result.stdout
    expect not exists("box/template.svg")
  })
}

type FolderKind = ordinary | without_locks | with_links | write_only

test "whenever its folder is moved, a run keeps to one folder, and fills it or fails"
    with scenarios {
  set_time_limit(120s)
  (kind, options) = (each(FolderKind.all), each("--spring 1", "--spring 1 {some_sizes}"))
  with_tool(() => {
    write_file("comb", "C5 ring=10")
    expect run_command("tune comb -o plain {options}").exit_code == 0
    whole = files_in("plain")
    scenarios.main_host().edit_disk(disk => { disk.has_flock = kind != :without_locks })
    for operation in 1..10_000 {
      for name in every_output {
        write_file(if kind == :with_links { "box/real.{name}" } else { "box/{name}" }, "old")
        if kind == :with_links { link("real.{name}", "box/{name}") }
      }

      before = files_in("box")
      if kind == :write_only { set_mode("box", 0o300) }
      exit_code = run_while_moving("tune comb -o box {options}", operation) else {
        expect operation > 50
        return
      }

      set_mode("kept", 0o700)
      (kept, box) = (files_in("kept"), files_in("box"))
      if box.map(((_, contents)) => contents?.utf8()) != List.filled(5, some("new")) {
        // It hadn't begun, so it was the new box's run.
        expect exit_code == 0 and kept == before and box == whole
      } else if exit_code == 0 {
        expect kept.filter(((name, _)) => not name.starts_with("real.")) == whole
      } else {
        expect exit_code == 3 and (kept == before or kind == :with_links)
      }

      remove_both_folders()
    }

    panic("it never ended")
  })
}

test "an input isn't overwritten by being moved with the folder" with scenarios {
  with_tool(() => {
    for operation in 1..10_000 {
      write_file("box/pins.csv", "C5")
      _ = run_while_moving("box/pins.csv comb -o box --spring 1", operation) else return
      expect read_file("kept/pins.csv") == "C5"
      remove_both_folders()
    }

    panic("it never ended")
  })
}
