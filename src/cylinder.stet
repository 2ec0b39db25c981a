// The pinned cylinder.
//
// A pin touches its tooth at `at`, lifts it over the length of the lift, and then lets it go, which
// plucks it. Lengths are measured by how long they take to pass at top speed, in nanoseconds.

import ./comb { Comb, Milliseconds }
import ./sharing { Distance, Request, Track }
import ./tune { Tempo, Ticks, Tune, ticks_per_beat }

// How far the cylinder turns in a millisecond at the written tempo. It never goes faster.
pub const top_speed = 1_000_000

// `note` is an index into the tune's notes, and `tooth` into the comb.
pub data Pin { note: Size, tooth: Size, at: Distance }

pub type Reason = no_tooth | too_soon
pub data Unplaceable { note: Size, reason: Reason }

pub type Cylinder {
  pub readonly comb: Comb,
  pub readonly lift: Milliseconds,
  pub readonly circumference: Distance,
  pub readonly pins: List<Pin>,  // in the order in which they reach the comb
  pub readonly unplaceable: List<Unplaceable>,
}

// Returns where a moment of the tune falls on the cylinder.
pub fn place_of(time: Ticks, tempo: Tempo) -> Distance {
  Int(i128(time) * (60_000 * top_speed) / (tempo * ticks_per_beat))
}

pub fn pin(song: Tune, teeth: Comb, lift: Milliseconds) -> Cylinder {
  requests =
    song.notes.map(note => Request { pitch: note.pitch, at: place_of(note.start, song.tempo) })

  // The last pin has to let go within the turn, even if its note is shorter than the lift.
  last_pluck = (requests.last()?.at else 0) + lift * top_speed
  circumference = max(place_of(song.length, song.tempo), last_pluck)

  // A tooth is lifted, is plucked, and only then starts to recover.
  tracks =
    teeth.map(tooth => Track { pitch: tooth.pitch, gap: (lift + tooth.recovery) * top_speed })

  chosen = sharing.assign(requests, tracks, circumference)
  var pins = List<Pin>(), unplaceable = List<Unplaceable>()
  for note, request in requests {
    if chosen[note] is some(tooth) {
      pins.push(Pin { note, tooth, at: request.at })
    } else {
      has_tooth = teeth.any(tooth => tooth.pitch == request.pitch)
      unplaceable.push(Unplaceable { note, reason: if has_tooth { :too_soon } else { :no_tooth } })
    }
  }

  Cylinder { comb: teeth, lift, circumference, pins, unplaceable }
}

// Returns where the pin lets its tooth go.
pub fn Cylinder.release_of(self, lifting: Pin) -> Int { lifting.at + @lift * top_speed }
