// The folder that a run writes to, which stays the same one even if it's moved.
//
// Its files are reached through the open folder. That follows no link, so an output that's a link
// goes by the path instead, and fails once the path leads somewhere else.

import io

pub type Destination { pub readonly path: Path, pub readonly opened: io.Folder }

pub fn Destination.new(path: Path) -> Destination {
  io.make_folders(path)
  Destination { path, opened: io.Folder.open_to_edit(path) }
}

// Call this after using the path, to be sure that it reached this folder. Fails with `changed`.
pub fn Destination.check_unmoved(self) {
  if (io.stat(@path), @opened.stat()) is (some(named), some(held)) and named.is_same_file(held) {
    return
  }

  fail io.error(@path, :changed)
}

// Whether `name` is taken by anything but an ordinary file, for the path to follow or refuse.
pub fn Destination.is_special(self, name: Str) -> Bool {
  @opened.stat(name) is some(stat) and stat.kind != :file
}

// Describes what `name` leads to.
pub fn Destination.stat(self, name: Str) -> io.Stat? {
  if not @is_special(name) { return @opened.stat(name) }
  found = io.stat("{@path}/{name}")
  @check_unmoved()
  found
}

// `file` has to be a name directly in this folder. It comes as a path, since a link is only
// followed from one that's written out in the code.
pub fn Destination.save_with(self, file: Path, fill: fn(fn([u8]) fails io.Error) fails io.Error) {
  name = "{file.name() else panic("an output has a name")}"
  if not @is_special(name) {
    @opened.save_with(name, write => fill(write))
    return
  }

  // A save keeps to the folder that it begins in, so the second check settles which that is. The
  // first spares any other folder even its hidden file.
  @check_unmoved()
  io.save_with(file, write => {
    @check_unmoved()
    fill(write)
  })
}
