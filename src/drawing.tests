import ./comb

fn drawn(notes: Str, teeth: Str) -> Text {
  song = tune.parse(notes)
  var picture = ""
  write_svg(song, cylinder.pin(song, comb.parse(teeth), 80), piece => picture.add(piece))
  picture
}

test "a pin is a dot on its tooth's row, and an unplaceable note is a cross" {
  picture = drawn("C4 E4+E4 G4:2", "C4 E4")
  expect picture.count("<circle") == 2 and picture.count("<path") == 2
  expect picture.contains(`<circle cx="130.0" cy="88"`)
  expect picture.contains(`<circle cx="310.0" cy="72"`)
  expect picture.contains(`d="M306.0 68 `) and picture.contains(`d="M486.0 100 `)
}

test "a recovery that runs over the end carries on at the start" {
  picture = drawn("-:3 C4", "C4 recovery=920")
  expect picture.contains(`<rect x="670.0" y="70" width="180.0"`)
  expect picture.contains(`<rect x="130.0" y="70" width="180.0"`)
}

test "a title can't break the picture" {
  picture = drawn("title <b> & \u{1}\nC4", "C4")
  expect picture.contains("&lt;b&gt; &amp;") and not picture.contains("\u{1}")
}

test "no title puts anything in the picture that XML forbids" (title: Text) {
  song = Tune { ..tune.parse("C4 D4"), title: title + each("", "\u{fffe}", "\u{ffff}") }
  var picture = ""
  write_svg(song, cylinder.pin(song, comb.parse("C4"), 80), piece => picture.add(piece))

  // These are the characters that XML 1.0 allows.
  for c in picture.chars {
    expect Int(c) is 9 | 10 | 13 | 0x20..=0xd7ff | 0xe000..=0xfffd | 0x10000..=0x10ffff
  }

  // The title adds no markup, and names no entity that XML lacks.
  untitled = drawn("C4 D4", "C4")
  expect picture.count("<") == untitled.count("<") and picture.count(">") == untitled.count(">")
  entities = ["&amp;", "&lt;", "&gt;", "&quot;", "&#39;"]
  expect picture.count("&") == entities.sum(entity => picture.count(entity))
}
