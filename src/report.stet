// What the command tells the maker.

import printf
import ./cylinder { Cylinder, Reason }
import ./pitch
import ./tune { Tune }

table explain(reason: Reason) -> Str {
  :no_tooth => "the comb has no tooth of this pitch"
  :too_soon => "no tooth of this pitch would recover in time"
}

// Counts the notes and pins, and lists every unplaceable note.
pub fn pinning(song: Tune, pinned: Cylinder) -> Text {
  var text = ""
  if song.title is some(title) { text.add("{printf.replace_control_chars(title)}\n") }
  text.add("Notes: {song.notes.size}\nPins: {pinned.pins.size}\n")
  text.add("Unplaceable: {pinned.unplaceable.size}\n")
  for missed in pinned.unplaceable {
    note = song.notes[missed.note]
    text.add("  {pitch.name(note.pitch)} on beat {tune.beat_name(note.start)} (line {note.line}): ")
    text.add("{explain(missed.reason)}\n")
  }

  text
}
