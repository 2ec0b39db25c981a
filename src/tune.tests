fn mistake_in(text: Str) -> (Size?, Text) {
  _ = parse(text) catch mistake { return (mistake.line, mistake.message) }
  (none, "no mistake")
}

fn outline(tune: Tune) -> Text {
  tune.notes.map(note => "{pitch.name(note.pitch)} on {beat_name(note.start)}").join(", ")
}

test "voices are merged in order of time, and the longest sets the length" {
  tune = parse("title A  scrap\ntempo 90\nC5 E5:1/2 -:1/2 | C5+G5:3\nvoice\nC3:3/2 G3")
  expect outline(tune) == "C5 on 1, C3 on 1, E5 on 2, G3 on 2 1/2, C5 on 3, G5 on 3"
  expect tune.notes.map(note => note.line) == [3, 5, 3, 5, 3, 3]
  expect tune.title == "A scrap" and tune.tempo == 90 and tune.length == 5 * ticks_per_beat
}

test "a comment or a title ends with its line, in a file whose lines end with CR" {
  expect outline(parse("C4 // first\rD4\rtitle Scrap\rE4\r")) == "C4 on 1, D4 on 2, E4 on 3"
}

test "triplets add up exactly" {
  expect outline(parse("C4:1/3 C4:1/3 C4:1/3 D4")) == "C4 on 1, C4 on 1 1/3, C4 on 1 2/3, D4 on 2"
}

test "a mistake says what's wrong, and where" {
  expect mistake_in("- -") == (none, "the tune has no notes")
  expect mistake_in("C4\nC4+")
    == (2, "'C4+' isn't a note, a chord or a rest, such as F#4, C4+E4 or -")
  expect mistake_in("C4:0") == (1, "a length must be a whole number from 1 to 1000000, not '0'")
  expect mistake_in("C4:1/0")
    == (1, "a length's divisor must be a whole number from 1 to 20160, not '0'")
  expect mistake_in("C4:1/11")
    == (1, "a beat can't be split into 11: the divisor must go into 20160")
  expect mistake_in("C4:1000000\n-") == (2, "the tune is longer than 1000000 beats")
  expect mistake_in("tempo") == (1, "the tempo must be a whole number from 1 to 10000, not ''")
  expect mistake_in("tempo 60\nC4\ntempo 70") == (3, "the tempo is set twice")
  expect mistake_in("title A\ntitle B") == (2, "the title is set twice")
  expect mistake_in("voice C4") == (1, "'voice' goes on a line of its own")
}

test "no slip of a key or two in a word loses a note, unless the tune is refused" {
  words = ["C4:1/2", "-:2", "|", "D4+F#4", "G4"]
  for index, word in words {
    for at in 1..=word.size {
      for key in '!'..='~' {
        for count in 1..=2 {
          var slipped = words.map(written => "{written}")
          slipped[index].insert(at, "{Char(key)}".repeat(count))
          tune = parse(slipped.join(" ")) catch _ { continue }
          expect tune.notes.size == 4
        }
      }
    }
  }
}

test "no text makes the reader panic" (text: Text, above: Int, below: Int) {
  _ = mistake_in(text)
  _ = mistake_in("C4:{above}/{below} {text}")
}
