import sim

test "comments, blank lines and a byte-order mark are skipped" {
  expect lines("\u{feff}a  b // c\r\n\n// d\n\tF#4")
      .map(line => (line.number, line.words.join("|")))
    == [(1, "a|b"), (4, "F#4")]
}

// The endings are those at which editors start a new line, written out apart from the reader's.
test "each line that an editor shows is read by itself, however it ends" (_seed: u64) {
  var text = "", expected = List<(Size, Text)>()
  for number in 1..=Sim.below(8) {
    (written, words) =
      sim.one_of([("C4", "C4"), ("a\tb // c", "a|b"), ("// é", ""), (" ", ""), ("‘x’ ", "‘x’")])
    text.add(written + sim.one_of(["\n", "\r\n", "\r", "\u{85}", "\u{2028}", "\u{2029}"]))
    if words != "" { expected.push((number, words)) }
  }

  expect lines(text).map(line => (line.number, line.words.join("|"))) == expected
}
