// The steel comb. In its file, each line lists some teeth, and any settings that they share:
//
//   A2 E3 recovery=200 ring=5000 load=16
//   A4 A4 B4

import ./pitch { Pitch }
import ./source { Line, Mistake }

// The limits are far beyond any real comb, and keep the fixed-point sums from overflowing.
pub const max_teeth = 1000
const max_ms = 60_000

pub type Milliseconds = Int where 1 <= it <= max_ms
pub type Percent = Int where 0 <= it <= 100

pub data Tooth {
  pitch: Pitch,
  recovery: Milliseconds = 100,  // from a pluck until a pin may touch it again
  ring: Milliseconds = 3000,     // how long it takes to fade by 60 dB
  load: Percent = 10,            // the share of a full spring's pull that it takes, fully lifted
}

// The teeth, in their order along the cylinder.
pub type Comb = List<Tooth> where it.size <= max_teeth

pub fn parse(text: Str) -> Comb {
  var teeth = List<Tooth>()
  for line in source.lines(text) { teeth.append(parse_line(line)) }
  if teeth.is_empty() {
    fail Mistake { line: none, message: "the comb has no teeth" }
  }

  if teeth.size > max_teeth {
    fail Mistake { line: none, message: "the comb has more than {max_teeth} teeth" }
  }

  teeth
}

fn parse_line(line: Line) -> List<Tooth> {
  var teeth = List<Tooth>()
  for word in line.words {
    if word.has('=') { continue }
    tuned_to = pitch.parse(word) else fail line.mistake("'{word}' isn't a pitch, such as F#4")
    teeth.push(Tooth { pitch: tuned_to })
  }

  if teeth.is_empty() {
    fail line.mistake("settings go on the same line as their teeth")
  }

  var seen = Set<Text>()
  for word in line.words {
    (name, some(value)) = word.cut('=') else continue
    if seen.has(name) { fail line.mistake("{name} is set twice") }
    seen.add(name)
    for edit tooth in teeth { tooth.set(name, value, line) }
  }

  teeth
}

fn Tooth.set(edit self, name: Str, value: Str, line: Line) {
  match name {
    "recovery" => @recovery = line.whole_number(name, value, 1, max_ms)
    "ring" => @ring = line.whole_number(name, value, 1, max_ms)
    "load" => @load = line.whole_number(name, value, 0, 100)
    else => fail line.mistake("'{name}' isn't one of recovery, ring and load")
  }
}
