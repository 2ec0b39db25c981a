import codec
import ./comb
import ./plain
import ./tune
import ./movement

fn recorded(notes: Str, teeth: Str, lift: comb.Milliseconds = 80) -> List<Int> {
  samples_of(cylinder.pin(tune.parse(notes), comb.parse(teeth), lift))
}

type Pieces { list: List<(Size, List<u8>)> = [] }

fn Pieces.add(edit self, at: Size, bytes: [u8]) { @list.push((at, copy bytes)) }

fn Pieces.in_order(self) -> List<(Size, List<u8>)> {
  @list.sorted_by(((at, bytes)) => (at, bytes.size))
}

locked port Written = Pieces { add, in_order }

fn samples_of(barrel: Cylinder, spring: Seconds = 1) -> List<Int> {
  teeth = Ringing(barrel, spring)
  measured = measure(barrel, teeth, spring)
  var bytes = List<u8>()
  with Written = Pieces {} {
    write_samples(
      barrel,
      teeth,
      spring,
      measured.peak,
      (at, piece) => Written.add(at, piece),
      () => false,
    )
    for (at, piece) in Written.in_order() {
      expect at == header(0).size + bytes.size
      bytes.extend(piece)
    }
  }

  expect bytes.size == 2 * measured.samples
  List.filled_by(measured.samples, index => Int(i16.wrap(bytes.load_le16(2 * index))))
}

fn loudest(samples: [Int]) -> Int { samples.map(sample => sample.abs()).max() else 0 }

test "the header, worked by hand" {
  expect codec.hex(header(48))
    == "52494646"
      + "84000000"
      + "57415645"
      + "666d7420"
      + "10000000"
      + "0100"
      + "0100"
      + "80bb0000"
      + "00770100"
      + "0200"
      + "1000"
      + "64617461"
      + "60000000"
}

test "a sound that's too long for a WAV file is refused" {
  expect header(2_147_483_629).size == 44
  expect header(2_147_483_630) fails TooLong {}
}

test "a single note and a huge chord both peak 1 dB under full scale" {
  count = each(1, 40)
  chord = List.filled(count, "A4").join("+")
  expect loudest(recorded("{chord}:4", "{"A4 ".repeat(count)} load=0 ring=100")) == 29_200
}

test "a cylinder with no pins is silent" { expect loudest(recorded("C4", "D4")) == 0 }

test "the last note rings on after the box has stopped" {
  samples = recorded("A4:4", "A4 ring=1500")
  expect samples.size > 2 * 48_000 and loudest(samples.last_items(480)) <= 2
}

test "a pin damps its tooth by 60 dB before it plucks it again" {
  (notes, teeth) = ("A4 A4:4", "A4 ring=3000")
  barrel = cylinder.pin(tune.parse(notes), comb.parse(teeth), 80)
  var turning = movement.Movement(barrel, 1), touches = List<Int>(), plucks = List<Int>()
  loop {
    (first_sample, lifting) = (turning.time * 48, turning.lifting())
    if lifting.from < lifting.to and touches.size == plucks.size { touches.push(first_sample) }
    plucked = turning.step() else break
    if plucked.from < plucked.to { plucks.push(first_sample) }
  }

  samples = recorded(notes, teeth)
  expect loudest(samples[..plucks[0]]) == 0
  expect plucks.size == 2 and plucks.all(at => loudest(samples[at..at + 480]) == 29_200)
  before_touch = loudest(samples[touches[1] - 110..touches[1]])
  expect before_touch > 5000
  expect loudest(samples[plucks[1] - 110..plucks[1]]) <= before_touch / 1000
}

// The chord stops the box in the very millisecond in which A4's second pin reaches it.
test "a pin that stops the box still damps its tooth" {
  chord = List.filled(200, "C4").join("+")
  samples = recorded("tempo 240\nA4:2 A4+{chord}", "A4 ring=3000\n{"C4 ".repeat(200)} load=100", 1)
  expect samples.size < 48_000
}

test "the samples are exactly the plain version's" (_seed: u64) {
  barrel = plain.any_cylinder()
  expect samples_of(barrel) == plain.scaled(plain.mixed(barrel, 1))
}

// In the second box, a pin is still damping its tooth as the first passage ends.
test "several cores, each with its own passages, give the plain version's samples" {
  set_time_limit(120s)
  (notes, lift) = each(("tempo 300\nB7 A7+B7 -:2", 80), ("tempo 10\nB7", 3000))
  barrel = cylinder.pin(tune.parse(notes), comb.parse("A7 B7 B7 ring=4000 load=1"), lift)
  expect samples_of(barrel, 8) == plain.scaled(plain.mixed(barrel, 8))
}

test "a passage that's cut short by its many plucks loses none of them" {
  teeth = comb.parse("{"B9 ".repeat(40)} ring=3 recovery=1 load=0")
  barrel = cylinder.pin(tune.parse("tempo 10000\n{"B9+B9+B9+B9+B9:1/16 ".repeat(64)}"), teeth, 2)
  var playing = Score(barrel, 1)
  first = playing.next(Ringing(barrel, 1)) else panic("it plays")
  expect playing.next(Ringing(barrel, 1)) is not none and first.to < 1000
  expect samples_of(barrel) == plain.scaled(plain.mixed(barrel, 1))
}

test "a very faint sound is scaled like any other" {
  barrel = cylinder.pin(tune.parse("C0:4"), comb.parse("C0 ring=1"), 80)
  mixed = plain.mixed(barrel, 1)
  expect 0 < plain.peak(mixed) < 50_000 and samples_of(barrel) == plain.scaled(mixed)
}
