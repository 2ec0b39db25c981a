// What tune files and comb files have in common: lines of words, with comments after `//`.

pub data Line { number: Size, words: List<Str> }

// What's wrong with a file. It has no line if the fault is in the file as a whole.
pub data Mistake { line: Size?, message: Text }

// Returns the lines that have any words, numbered from 1.
pub fn lines(text: Str) -> List<Line> {
  var found = List<Line>()
  for index, line in text.trim_prefix("\u{feff}").lines() {
    (content, _) = line.cut_text("//")
    if not content.is_blank() {
      found.push(Line { number: index + 1, words: content.words().list() })
    }
  }

  found
}

pub fn Line.mistake(self, message: Str) -> Mistake { Mistake { line: @number, message } }

// Reads a number that's on this line. `name` says what it is, for the message.
pub fn Line.whole_number(self, name: Str, digits: Str, low: Int, high: Int) -> Int {
  claim if succeeds { low <= result <= high }

  if digits.to_int() is some(number) and low <= number <= high { return number }
  fail @mistake("{name} must be a whole number from {low} to {high}, not '{digits}'")
}
