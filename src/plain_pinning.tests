// The plain version of the pinning, which tries every division and measures every pair of pins. The
// program has to choose exactly its teeth. It shares no code with the pinning, on purpose.

import ./comb { Comb }
import ./sizes { Sizes }
import ./tune { Tune }
import ./turn { Divisions }

// The notes' places and the turn, in fractions of the tests' own: a tick is 60,000 units for each
// division, and a millisecond is the ticks in a minute for each.
pub data Plain { places: List<Int>, turn: Int, ms: Int }

// With divisions, it tries every one of them for each note.
pub fn plain_places(song: Tune, lift: Int, divisions: Divisions?) -> Plain {
  count = divisions else 1
  (tick, ms) = (60_000 * count, song.tempo * 20_160 * count)
  written = song.notes.map(note => note.start * tick)
  turn = max(song.length * tick, written[written.size - 1] + lift * ms)
  if divisions is none { return Plain { places: written, turn, ms } }
  stops = List.filled_by(count, n => n * (turn / count)).filter(stop => stop + lift * ms <= turn)
  places = written.map(place => {
    stops.min_by(stop => ((stop - place).abs(), -stop)) else panic("division 0 has room")
  })

  Plain { places, turn, ms }
}

// Returns where the longest silence between these places ends, or the earliest of several.
fn plain_start(places: [Int], turn: Int) -> Int {
  places.min_by(end => {
    silence = places.map(other => turn - (other - end).floor_mod(turn)).min() else turn
    (-silence, end)
  }) else 0
}

// Returns each note's tooth, if it gets one. Each pitch goes around from the end of its longest
// silence, and a note gets the most rested tooth that's clear of every pin so far.
pub fn plain_fit(
  song: Tune,
  teeth: Comb,
  lift: Int,
  divisions: Divisions?,
  given: Sizes?,
) -> List<Size?> {
  Plain { places, turn, ms } = plain_places(song, lift, divisions)
  var chosen = List<Size?>.filled(places.size, none), done = List<Int>()
  notes = List.filled_by(places.size, note => note)
  order = notes.sorted_by(note => {
    alike = notes.filter(other => song.notes[other].pitch == song.notes[note].pitch)
    (places[note] - plain_start(alike.map(other => places[other]), turn)).floor_mod(turn)
  })

  for note in order {
    var best: (Int, Size)? = none
    for number, tooth in teeth {
      if tooth.pitch != song.notes[note].pitch { continue }
      since = done
        .filter(other => chosen[other] == number)
        .map(other => (places[note] - places[other]).floor_mod(turn))
      nearest = since.map(apart => min(apart, turn - apart)).min() else turn
      if nearest < (lift + tooth.recovery) * ms { continue }
      if given is some(real) {
        around = i128(real.circumference().units)
        left = around * nearest - i128(2 * real.error.units) * turn
        if left < i128((real.hole + real.wall).units) * turn { continue }
        if left < around * (lift + tooth.recovery) * ms { continue }
      }

      rested = since.min() else turn
      if rested > (best?.0 else -1) { best = (rested, number) }
    }

    chosen[note] = best?.1
    done.push(note)
  }

  chosen
}
