// Chooses a tooth for each note, sharing fast repeats among the teeth of one pitch.
//
// The cylinder is a circle, so a tooth's last pin must also leave room before its first.

import ./pitch { Pitch }

// A length along the cylinder's surface.
pub type Distance = Int where 0 <= it <= 1 << 60

// A note that wants a pin at a place on the cylinder.
pub data Request { pitch: Pitch, at: Distance }

// The ring of the cylinder that passes under one tooth. Its pins must be at least `gap` apart.
pub data Track { pitch: Pitch, gap: Distance }

// The requests that got the first and the latest pin of a track.
data Ends { first: Size, last: Size }

// Returns the track that each request gets, or none if no track has room for it.
//
// A pitch's requests are taken in order, going once around from the end of its longest silence. If
// that silence is as long as the gap, the first pins can't get in the way of the last, and then
// tracks with equal gaps take as many pins as any choice could.
pub fn assign(requests: [Request], tracks: [Track], circumference: Distance) -> List<Size?> {
  require every i in 1..requests.size { requests[i - 1].at <= requests[i].at }
  require every request in requests { request.at < circumference }

  places = unroll(requests, circumference)
  var chosen = List<Size?>.filled(requests.size, none)
  var ends = List<Ends?>.filled(tracks.size, none)
  for lap in 0..2 {
    for index, request in requests {
      if places[index] != request.at + lap * circumference { continue }
      track =
        most_rested(request.pitch, places[index], tracks, ends, places, circumference) else continue
      chosen[index] = track
      ends[track] = Ends { first: ends[track]?.first else index, last: index }
    }
  }

  chosen
}

// Of the tracks that have room at `place`, returns the one whose tooth has rested longest, so that
// the latest note is left to ring.
fn most_rested(
  wanted: Pitch,
  place: Int,
  tracks: [Track],
  ends: [Ends?],
  places: [Int],
  circumference: Distance,
) -> Size? {
  var best: Size? = none, best_last = 0
  for index, track in tracks {
    if track.pitch != wanted or track.gap > circumference { continue }
    pinned = ends[index] else return index
    last = places[pinned.last]
    has_room = last + track.gap <= place <= places[pinned.first] + circumference - track.gap
    if has_room and (best is none or last < best_last) {
      best = index
      best_last = last
    }
  }

  best
}

// Returns each request's place, moved to a second lap if it comes before its pitch's starting
// point.
fn unroll(requests: [Request], circumference: Distance) -> List<Int> {
  starts = List.filled_by(pitch.highest + 1, each_pitch => {
    end_of_longest_silence(requests, each_pitch, circumference)
  })

  requests.map(request => {
    if request.at < starts[request.pitch] { request.at + circumference } else { request.at }
  })
}

fn end_of_longest_silence(requests: [Request], wanted: Int, circumference: Distance) -> Distance {
  last = requests.last_where(request => request.pitch == wanted) else return 0
  var previous = last.at - circumference, longest = 0
  var end: Distance = 0
  for request in requests {
    if request.pitch != wanted { continue }
    if request.at - previous > longest {
      longest = request.at - previous
      end = request.at
    }

    previous = request.at
  }

  end
}
