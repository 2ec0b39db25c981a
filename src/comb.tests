fn mistake_in(text: Str) -> (Size?, Text) {
  _ = parse(text) catch mistake { return (mistake.line, mistake.message) }
  (none, "no mistake")
}

test "settings apply to the teeth on their own line" {
  expect parse("A2 recovery=200 E3 ring=5000 load=0\nA4 A4 // twins") == [
    Tooth { pitch: 45, recovery: 200, ring: 5000, load: 0 },
    Tooth { pitch: 52, recovery: 200, ring: 5000, load: 0 },
    Tooth { pitch: 69, recovery: 100, ring: 3000, load: 10 },
    Tooth { pitch: 69, recovery: 100, ring: 3000, load: 10 },
  ]
}

test "settings keep to their own line, in a file whose lines end with CR" {
  expect parse("C4 recovery=900\rD4\r").map(tooth => tooth.recovery) == [900, 100]
}

test "a mistake says what's wrong, and where" {
  expect mistake_in("// empty") == (none, "the comb has no teeth")
  expect mistake_in("A4\n\nH4") == (3, "'H4' isn't a pitch, such as F#4")
  expect mistake_in("load=3") == (1, "settings go on the same line as their teeth")
  expect mistake_in("A4 load=3 load=4") == (1, "load is set twice")
  expect mistake_in("A4 mass=3") == (1, "'mass' isn't one of recovery, ring and load")
  expect mistake_in("A4 recovery=0")
    == (1, "recovery must be a whole number from 1 to 60000, not '0'")
  expect mistake_in("A4 load=101") == (1, "load must be a whole number from 0 to 100, not '101'")
}

test "the largest comb" {
  expect parse("A4 ".repeat(1000)).size == 1000
  expect mistake_in("A4 ".repeat(1001)) == (none, "the comb has more than 1000 teeth")
}

test "no slip of a key or two in a word loses a tooth, unless the comb is refused" {
  words = ["C4", "recovery=250", "F#4", "G4"]
  for index, word in words {
    for at in 1..=word.size {
      for key in '!'..='~' {
        for count in 1..=2 {
          var slipped = words.map(written => "{written}")
          slipped[index].insert(at, "{Char(key)}".repeat(count))
          teeth = parse(slipped.join(" ")) catch _ { continue }
          expect teeth.size == 3
        }
      }
    }
  }
}

test "no text makes the reader panic" (text: Text) { _ = mistake_in("A4 {text}") }
