// What the command tells the maker.

import printf
import ./cylinder { Cylinder, Reason, top_speed }
import ./design { Design, Fit }
import ./movement { Winding }
import ./pitch
import ./tune { Tune }

// Returns the whole report, which is both saved and printed.
pub fn summary(planned: Design, winding: Winding) -> Text {
  pinning(planned.song, planned.pinned)
    + sizing(planned.fit, planned.pinned)
    + dividing(planned.song, planned.pinned)
    + lengthening(planned.song, planned.pinned)
    + plays(planned.pinned, winding)
}

// Counts the notes and pins, and lists every unplaceable note.
fn pinning(song: Tune, pinned: Cylinder) -> Text {
  var text = ""
  if song.title is some(title) { text.add("{printf.replace_control_chars(title)}\n") }
  text.add("Notes: {song.notes.size}\nPins: {pinned.pins.size}\n")
  text.add("Unplaceable: {pinned.unplaceable.size}\n")
  for missed in pinned.unplaceable {
    note = song.notes[missed.note]
    text.add("  {pitch.name(note.pitch)} on beat {tune.beat_name(note.start)} (line {note.line}): ")
    text.add("{explain(missed.reason)}\n")
  }

  text
}

table explain(reason: Reason) -> Str {
  :no_tooth  => "the comb has no tooth of this pitch"
  :too_soon  => "no tooth of this pitch would recover in time"
  :too_small => "the cylinder is too small for its hole"
}

// Says how large the cylinder is, and how small it could be, if it has sizes.
fn sizing(fit: Fit?, pinned: Cylinder) -> Text {
  Fit { face, smallest } = fit else return ""
  (around, length) = (face.sizes.circumference(), face.sizes.length(pinned.comb.size))
  least = if smallest is some(diameter) { F64(diameter).to_fixed(1) } else { "over 1000" }
  "Cylinder: {around} mm around and {length} mm long\n"
    + "Smallest diameter that fits every pin: {least} mm\n"
}

// Says how far the divisions have moved the pins, if there are any divisions.
fn dividing(song: Tune, pinned: Cylinder) -> Text {
  divisions = pinned.turn.divisions else return ""
  "Divisions: {divisions}, and no pin moves more than {pinned.farthest_move(song)} ms\n"
}

// Says how much longer the turn is than the tune, if it's longer at all.
fn lengthening(song: Tune, pinned: Cylinder) -> Text {
  spec beyond = pinned.period - cylinder.nanoseconds_at(song.length, song.tempo)
  claim if beyond >= 0 { result.is_empty() == (beyond == 0) }
  claim if beyond > 0 {
    result
      == "The turn is {pinned.extra_time(song)} ms longer than the tune, to leave room for the last lift.\n"
  }

  extra = pinned.extra_time(song)
  if extra == 0 { return "" }
  "The turn is {extra} ms longer than the tune, to leave room for the last lift.\n"
}

// Says how many plays a winding gives, and how they slow down.
fn plays(pinned: Cylinder, winding: Winding) -> Text {
  var text = "Plays per winding: {winding.plays}\n"
  if winding.plays >= 1 {
    text.add("  The first {pace(pinned, winding.first_play)}.\n")
  }

  if winding.plays >= 2 { text.add("  The last {pace(pinned, winding.last_play)}.\n") }
  done = winding.stopped_at.mul_div(100, pinned.period, :floor) else panic("it stops within a turn")
  text.add("  It stops after {seconds(winding.time)}, ")
  text.add("{done}% of the way through turn {winding.plays + 1}.\n")
  text
}

fn pace(pinned: Cylinder, milliseconds: Size) -> Text {
  percent = pinned.period.mul_div(100, milliseconds * top_speed, :half_up)
    else panic("a play takes some time")
  "takes {seconds(milliseconds)}, at {percent}% of the written tempo"
}

fn seconds(milliseconds: Size) -> Text { "{(F64(milliseconds) / 1000.0).to_fixed(1)} s" }
