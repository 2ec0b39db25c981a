import sim

test "comments, blank lines and a byte-order mark are skipped" {
  expect lines("\u{feff}a  b // c\r\n\n// d\n\tF#4")
      .map(line => (line.number, line.words.join("|")))
    == [(1, "a|b"), (4, "F#4")]
}

// The endings are those at which editors start a new line, written out apart from the reader's.
test "each line that an editor shows is read by itself, however it ends" (_seed: u64) {
  var text = "", expected = List<(Size, Text)>()
  for number in 1..=Sim.below(8) {
    (written, words) =
      sim.one_of([("C4", "C4"), ("a\tb // c", "a|b"), ("// é", ""), (" ", ""), ("‘x’ ", "‘x’")])
    text.add(written + sim.one_of(["\n", "\r\n", "\r", "\u{85}", "\u{2028}", "\u{2029}"]))
    if words != "" { expected.push((number, words)) }
  }

  expect lines(text).map(line => (line.number, line.words.join("|"))) == expected
}

// It has slashes anywhere, except for two at its start.
fn any_word() -> Text {
  first = sim.one_of(["C4", "é", "/x", "|"])
  rest = List.filled_by(Sim.below(4), _ => sim.one_of(["/", "//", ":1", "é", "=", "+", "\u{200b}"]))
  first + sim.one_of(["", "\u{a0}x", "\u{3000}x"]) + rest.join("")
}

// Unicode's white space, apart from what ends a line.
fn any_space() -> Text {
  others = "\t\u{b}\u{c}\u{a0}\u{1680}\u{202f}\u{205f}\u{3000}".char_list()
  typeset = Char.of(u32(0x2000 + Sim.below(11))) else panic("it's a character")
  "{sim.one_of([' ', typeset, others[Sim.below(others.size)]])}"
}

test "every word before a comment is read whole, and none after it" (_seed: u64) {
  words = List.filled_by(Sim.below(5), _ => any_word())
  spaces = [" ", "\t", "\u{c}", " \t "]
  var text = sim.one_of(["", " ", "\t"]) + words.join(sim.one_of(spaces))
  for _ in 0..Sim.below(3) { text.add(any_space()) }
  if Sim.below(2) == 0 {
    if not words.is_empty() { text.add(any_space()) }
    text.add("//" + sim.one_of(["", "/", "2 D4", " a//b // c"]))
  }

  expect lines(text).map(line => line.words.join("\n"))
    == if words.is_empty() { [] } else { [words.join("\n")] }
}

test "a comment may follow any kind of white space, or be all that shows on its line" {
  space = each("\u{a0}", "\u{b}", "\u{2003}", "\u{3000}")
  expect lines("title Air{space}// draft").map(line => line.words.join("|")) == ["title|Air"]
  expect lines("\n{each(space, "\u{feff}", " \u{200b}")}// C4").is_empty()
}
