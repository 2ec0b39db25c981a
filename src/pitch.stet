// Pitches in equal temperament, written as in C4, F#5 or Bb3.

pub const highest = 131  // B9, which is still under half of the sample rate

// A pitch's MIDI number, from C0 up.
pub type Pitch = Int where 12 <= it <= highest

const names: List<Text> = ["C", "C#", "D", "D#", "E", "F", "F#", "G", "G#", "A", "A#", "B"]

table semitones_above_c(letter: u8) -> Int? {
  'C'  => 0
  'D'  => 2
  'E'  => 4
  'F'  => 5
  'G'  => 7
  'A'  => 9
  'B'  => 11
  else => none
}

pub fn parse(word: Str) -> Pitch? {
  (letter, accidental, digit) = match word.bytes {
    [letter, digit] => (letter, 0, digit)
    [letter, '#', digit] => (letter, 1, digit)
    [letter, 'b', digit] => (letter, -1, digit)
    else => return none
  }

  octave = Int(try digit.to_digit(10))
  semitones = try semitones_above_c(letter)
  Pitch.of(12 * (octave + 1) + semitones + accidental)
}

// Black keys are always spelled with a sharp.
pub fn name(pitch: Pitch) -> Text {
  claim not result.has(',')  // It's a field of the drilling table.

  "{names[pitch % 12]}{pitch / 12 - 1}"
}

pub fn hertz(pitch: Pitch) -> F64 { 440.0 * F64(2).pow(F64(pitch - 69) / 12.0) }

expect parse("C4") == 60 and parse("F#5") == 78 and parse("Bb3") == 58 and parse("B#3") == 60
expect parse(each("", "C", "H4", "c4", "C##4", "C10", "Cb0", "B#9")) is none
expect hertz(69) == 440.0 and hertz(81) == 880.0 and hertz(60).to_fixed(2) == "261.63"

test "a pitch's name reads back as that pitch" (pitch: Pitch) { expect parse(name(pitch)) == pitch }
