fn assign_one_pitch(places: [Int], gaps: [Int], turn_length: Int) -> List<Size?> {
  requests = places.map(place => Request { pitch: 60, place })
  tracks = gaps.map(gap => Track { pitch: 60, gap })
  assign(requests, best_starts(requests, turn_length), tracks, turn_length)
}

test "twin teeth take turns place a repeat that's too fast for one" {
  expect assign_one_pitch([0, 5, 10, 15], [10], 100) == [0, none, 0, none]
  expect assign_one_pitch([0, 5, 10, 15], [10, 10], 100) == [0, 1, 0, 1]
  expect assign_one_pitch([0, 0, 0], [10, 10], 100) == [0, 1, none]
}

test "pins may be exactly a gap apart, and no closer" {
  expect assign_one_pitch([0, 10], [10], 100) == [0, 0]
  expect assign_one_pitch([0, 9], [10], 100) == [0, none]
  expect assign_one_pitch([0, 90], [10], 100) == [0, 0]
  expect assign_one_pitch([0, 91], [10], 100) == [none, 0]
}

test "a lone pin is too close to itself on a cylinder that's shorter than the gap" {
  expect assign_one_pitch([0], [10], 10) == [0]
  expect assign_one_pitch([0], [10], 9) == [none]
}

// Taking these in order from 0 would leave no tooth for the last.
test "a repeat that runs over the tune's end is shared too" {
  expect assign_one_pitch([0, 40, 80, 88, 96], [10, 10], 100).all(track => track is not none)
}

// Small numbers, so that generated requests often collide.
type FewPitches = Int where 60 <= it <= 61
type Place = Int where 0 <= it < 24
type Gap = Int where 1 <= it <= 26

fn apart(a: Int, b: Int) -> Int { min((a - b).abs(), 24 - (a - b).abs()) }

test "a request gets a track of its pitch with room, unless there's none" (
  wishes: List<(FewPitches, Place)>,
  teeth: List<(FewPitches, Gap)>,
) {
  requests =
    wishes.map(((pitch, place)) => Request { pitch, place }).sorted_by(request => request.place)
  tracks = teeth.map(((pitch, gap)) => Track { pitch, gap })
  chosen = assign(requests, best_starts(requests, 24), tracks, 24)
  for index, request in requests {
    for number, track in tracks {
      var has_room = track.pitch == request.pitch and track.gap <= 24
      for other, neighbor in requests {
        if other != index
            and chosen[other] == number
            and apart(request.place, neighbor.place) < track.gap {
          has_room = false
        }
      }

      if chosen[index] == number { expect has_room }
      if chosen[index] is none { expect not has_room }
    }
  }
}

// Tries every way to give the places to two tracks.
fn most_pins(places: [Int], gap: Int, first: [Int], second: [Int]) -> Int {
  place = places.first() else return first.size + second.size
  var most = most_pins(places[1..], gap, first, second)
  if first.all(pin => apart(pin, place) >= gap) {
    most = max(most, most_pins(places[1..], gap, concat_one(first, place), second))
  }

  if second.all(pin => apart(pin, place) >= gap) {
    most = max(most, most_pins(places[1..], gap, first, concat_one(second, place)))
  }

  most
}

fn concat_one(pins: [Int], place: Int) -> List<Int> { (copy pins) + [place] }

test "given one silence as long as the gap, twins take as many pins as any choice could" (
  drawn: [Place; 7],
  shift: Place,
) {
  // Nothing falls in the five units before `shift`.
  places = drawn.map(place => (place % 20 + shift) % 24).sorted()
  expect assign_one_pitch(places, [5, 5], 24).count(track => track is not none)
    == most_pins(places, 5, [], [])
}
