// What tune files and comb files have in common: lines of words, with comments after `//`.

import unicode

pub data Line { number: Size, words: List<Str> }

// What's wrong with a file. It has no line if the fault is in the file as a whole.
pub data Mistake { line: Size?, message: Text }

// Returns the lines that have any words, numbered from 1.
pub fn lines(text: Str) -> List<Line> {
  var found = List<Line>(), rest = text.trim_prefix("\u{feff}"), number = 0
  while not rest.is_empty() {
    (line, after) = cut_line(rest)
    (rest, number) = (after, number + 1)
    (content, _) = unicode.split_suffix_where(before_comment(line), c => c.is_space())
    if not content.is_blank() { found.push(Line { number, words: content.words().list() }) }
  }

  found
}

// Returns the first line and what follows it. A line ends wherever an editor might show it ending,
// or else a comment would swallow the notes below it.
fn cut_line(text: Str) -> (Str, Str) {
  var end = 0
  for c in text.chars {
    if c is '\n' | '\r' | '\u{85}' | '\u{2028}' | '\u{2029}' {
      ending = if text[end..].starts_with("\r\n") { 2 } else { c.utf8_size() }
      return (text[..end], text[end + ending..])
    }

    end += c.utf8_size()
  }

  (text, "")
}

// A comment begins at a `//` that's the first thing to show on its line, or follows white space.
// Anywhere else the slashes stay in their word, so a slip such as C4:1//2 can't hide any notes.
fn before_comment(line: Str) -> Str {
  var end = 0, is_blank_so_far = true, follows_space = false
  for c in line.chars {
    if (is_blank_so_far or follows_space) and line[end..].starts_with("//") { return line[..end] }
    is_blank_so_far = is_blank_so_far and line[end..end + c.utf8_size()].is_blank()
    follows_space = c.is_space()
    end += c.utf8_size()
  }

  line
}

pub fn Line.mistake(self, message: Str) -> Mistake { Mistake { line: @number, message } }

// Reads a number that's on this line. `name` says what it is, for the message.
pub fn Line.whole_number(self, name: Str, digits: Str, low: Int, high: Int) -> Int {
  claim if succeeds { low <= result <= high }

  if digits.to_int() is some(number) and low <= number <= high { return number }
  fail @mistake("{name} must be a whole number from {low} to {high}, not '{digits}'")
}
