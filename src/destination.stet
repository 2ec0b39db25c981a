// The folder that a run writes to. The run has it to itself, and it stays the same one even if it's
// moved.
//
// Its files are reached through the open folder. That follows no link, so an output that's a link
// goes by the path instead, and fails once the path leads somewhere else.

import file_changes
import file_trees
import io
import system
import tasks
import ./failure { Failure }

const usual_outputs: List<Text> = ["pins.csv", "pins.svg", "sound.wav", "report.txt"]
const output_names: List<Text> = usual_outputs + ["template.svg"]

pub type Destination {
  pub readonly path: Path,
  opened: io.Folder,
  lock: io.Lock?,  // Other runs wait until this is dropped.
}

// Makes the folder, and waits for any other run that's writing to it, since their files mustn't be
// mixed. A folder that can't be locked may still be one that can be written.
pub fn Destination.new(path: Path) -> Destination {
  io.make_folders(path)
  opened = io.Folder.open_to_edit(path)
  lock: io.Lock? = opened.lock() catch io.Error { reason: :unsupported | :denied, .. } { none }
  Destination { path, opened, lock }
}

pub fn Destination.refuse_to_overwrite(self, input: Path) {
  for name in output_names {
    output: Path = "{@path}/{name}"
    if io.exists(output) and io.is_same_file(input, output) {
      fail Failure { exit_code: 2, message: "writing {name} would overwrite an input" }
    }
  }

  // An input that had moved with the folder would have been missed.
  @check_unmoved()
}

// Call this after using the path, to be sure that it reached this folder. Fails with `changed`.
fn Destination.check_unmoved(self) {
  if (io.stat(@path), @opened.stat()) is (some(named), some(held)) and named.is_same_file(held) {
    return
  }

  fail io.error(@path, :changed)
}

// Whether `name` is taken by anything but an ordinary file, for the path to follow or refuse.
pub fn Destination.is_special(self, name: Str) -> Bool {
  @opened.stat(name) is some(stat) and stat.kind != :file
}

// Describes what `name` leads to.
fn Destination.stat(self, name: Str) -> io.Stat? {
  if not @is_special(name) { return @opened.stat(name) }
  found = io.stat("{@path}/{name}")
  @check_unmoved()
  found
}

// `file` has to be a name directly in this folder. It comes as a path, since a link is only
// followed from one that's written out in the code.
pub fn Destination.save_with(self, file: Path, fill: fn(fn([u8]) fails io.Error) fails io.Error) {
  name = "{file.name() else panic("an output has a name")}"
  if not @is_special(name) {
    @opened.save_with(name, write => fill(write))
    return
  }

  // A save keeps to the folder that it begins in, so the second check settles which that is. The
  // first spares any other folder even its hidden file.
  @check_unmoved()
  io.save_with(file, write => {
    @check_unmoved()
    fill(write)
  })
}

// Replaces an output that isn't special, whole and durably, as `save_with` would. But `fill` gets
// the file itself, so it may write in any order and from every core. Once it has finished,
// `afterward` runs while the disk catches up.
pub fn Destination.save_in_any_order(
  self,
  name: Str,
  fill: fn(system.OpenFile) fails system.FsError,
  afterward: fn() fails io.Error,
) {
  options = file_changes.SaveOptions { mode: 0o666 }
  file_changes.with_uncommitted_file_in(@opened, name, options, pending => {
    fill(pending.file) catch reason { fail @opened.error(name, reason) }
    _ = tasks.all(() => afterward(), () => tasks.uncanceled(forever, () => pending.commit()))
  })
}

// Call this once every output is saved. It lets the next run in.
pub fn Destination.finish(take self, has_template: Bool) {
  if not has_template { @remove_stale_template() }
  @check_outputs_differ()
}

// An earlier run's template would show holes that aren't in the new table.
fn Destination.remove_stale_template(self) {
  @remove_unfinished_templates()
  stale = "template.svg"
  if not @opened.exists(stale) or @stat(stale)?.kind == :folder { return }
  @opened.remove(stale)

  // An output that was a link to it has gone with it.
  for name in usual_outputs {
    if @stat(name) is none {
      fail Failure { exit_code: 3, message: "{name} and template.svg lead to the same file" }
    }
  }
}

// A run that's killed can leave part of its template, hidden, for the next save of it to remove.
// A run without sizes makes no such save.
fn Destination.remove_unfinished_templates(self) {
  names = @opened.list_names() catch io.Error { reason: :denied, .. } { return }
  for name in names {
    if name.starts_with(".template.svg.") and file_trees.is_unfinished(name) {
      @opened.remove(name)
    }
  }
}

// Links can make one output replace another. A link may lead nowhere until its target is written,
// so this has to come last.
fn Destination.check_outputs_differ(self) {
  files = output_names.map(name => @stat(name))
  for index, name in output_names {
    file = files[index] else continue
    if files[..index].find_where(other => other?.is_same_file(file) == true) is some(earlier) {
      message = "{output_names[earlier]} and {name} lead to the same file"
      fail Failure { exit_code: 3, message }
    }
  }
}
