// A tune. In its file, each word is a note, a chord or a rest, with its length in beats:
//
//   title Scrap
//   tempo 90
//   C5 E5:1/2 -:1/2 | C5+E5+G5:2
//   voice
//   C3:2 | G3:2
//
// `voice` goes back to the start, for a part that plays at the same time. A `|` is only for the
// eye.

import ./pitch { Pitch }
import ./source { Line, Mistake }

// This divides by each number up to 10 and by 64, so tuplets and short notes add up exactly.
pub const ticks_per_beat = 20_160

// The limits are far beyond any real tune, and keep the fixed-point sums from overflowing.
const max_beats = 1_000_000
const max_tempo = 10_000

pub type Ticks = Int where 0 <= it <= max_beats * ticks_per_beat
pub type Tempo = Int where 1 <= it <= max_tempo  // beats a minute

pub data Note { pitch: Pitch, start: Ticks, line: Size }

// The notes are in the order in which they start, and in the file's order where that's a tie.
pub data Tune { title: Text? = none, tempo: Tempo = 120, length: Ticks = 0, notes: List<Note> = [] }

pub fn parse(text: Str) -> Tune {
  var tune = Tune {}, has_tempo = false
  var now: Ticks = 0
  for line in source.lines(text) {
    match line.words {
      ["title", ..] => {
        if tune.title is not none { fail line.mistake("the title is set twice") }
        tune.title = line.words[1..].join(" ")
      }
      ["tempo", ..] => {
        if has_tempo { fail line.mistake("the tempo is set twice") }
        tune.tempo = line.whole_number("the tempo", line.words[1..].join(" "), 1, max_tempo)
        has_tempo = true
      }
      ["voice", ..] => {
        if line.words.size > 1 { fail line.mistake("'voice' goes on a line of its own") }
        now = 0
      }
      else => for word in line.words {
        if word != "|" { now = tune.add(word, now, line) }
      }
    }
  }

  if tune.notes.is_empty() {
    fail Mistake { line: none, message: "the tune has no notes" }
  }

  tune.notes.sort_by_int(note => note.start)
  tune
}

// Adds a note, a chord or a rest, and returns the time at which it ends.
fn Tune.add(edit self, word: Str, start: Ticks, line: Line) -> Ticks {
  (chord, beats) = word.cut(':')
  if chord != "-" {
    for name in chord.split('+') {
      sounded = pitch.parse(name)
        else fail line.mistake("'{word}' isn't a note, a chord or a rest, such as F#4, C4+E4 or -")
      @notes.push(Note { pitch: sounded, start, line: line.number })
    }
  }

  end = Ticks.of(start + parse_length(beats else "1", line))
    else fail line.mistake("the tune is longer than {max_beats} beats")
  @length = max(@length, end)
  end
}

// Reads a number of beats, such as 2 or 3/4.
fn parse_length(beats: Str, line: Line) -> Ticks {
  (above, below) = beats.cut('/')
  ticks = line.whole_number("a length", above, 1, max_beats) * ticks_per_beat
  parts = line.whole_number("a length's divisor", below else "1", 1, ticks_per_beat)
  if ticks % parts != 0 {
    fail line.mistake(
      "a beat can't be split into {parts}: the divisor must go into {ticks_per_beat}"
    )
  }

  ticks / parts
}

// Names a time as a musician would count it, from beat 1.
pub fn beat_name(time: Ticks) -> Text {
  beat = time / ticks_per_beat + 1
  part = time % ticks_per_beat
  if part == 0 { return "{beat}" }
  common = part.gcd(ticks_per_beat)
  "{beat} {part / common}/{ticks_per_beat / common}"
}
