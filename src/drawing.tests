import xml
import ./comb

fn drawn(notes: Str, teeth: Str) -> Text {
  song = tune.parse(notes)
  var picture = ""
  write_svg(song, cylinder.pin(song, comb.parse(teeth), 80), piece => picture.add(piece))
  picture
}

test "a pin is a dot on its tooth's row, and an unplaceable note is a cross" {
  picture = drawn("C4 E4+E4 G4:2", "C4 E4")
  expect picture.count("<circle") == 2 and picture.count("<path") == 2
  expect picture.contains(`<circle cx="130.0" cy="88"`)
  expect picture.contains(`<circle cx="310.0" cy="72"`)
  expect picture.contains(`d="M306.0 68 `) and picture.contains(`d="M486.0 100 `)
}

test "a recovery that runs over the end carries on at the start" {
  picture = drawn("-:3 C4", "C4 recovery=920")
  expect picture.contains(`<rect x="670.0" y="70" width="180.0"`)
  expect picture.contains(`<rect x="130.0" y="70" width="180.0"`)
}

test "a title can't break the picture" {
  picture = drawn("title <b> & \u{1}\nC4", "C4")
  expect picture.contains("&lt;b&gt; &amp;") and not picture.contains("\u{1}")
}

test "the picture is well-formed XML, whatever is in its title" (title: Text) {
  song = Tune { ..tune.parse("C4 D4"), title: title + each("", "\u{fffe}", "\u{ffff}") }
  var picture = ""
  write_svg(song, cylinder.pin(song, comb.parse("C4"), 80), piece => picture.add(piece))
  _ = xml.read_all(picture, xml.Limits {})
}
