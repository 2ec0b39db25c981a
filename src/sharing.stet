// Chooses a tooth for each note, sharing fast repeats among the teeth of one pitch.
//
// The cylinder is a circle, so a tooth's last pin must also leave room before its first.

import ./pitch { Pitch }
import ./units { Parts }

// A note that wants a pin at a place on the cylinder.
pub data Request { pitch: Pitch, place: Parts }

// The ring of the cylinder that passes under one tooth. Its pins must be at least `gap` apart.
pub data Track { pitch: Pitch, gap: Parts }

// The requests that got the first and the latest pin of a track.
data Ends { first: Size, last: Size }

pub spec fn is_in_order(requests: [Request]) -> Bool {
  every i in 0..requests.size {
    every j in i..requests.size { requests[i].place <= requests[j].place }
  }
}

// Whether two places are less than `gap` apart, going either way around.
pub spec fn clash(a: Int, b: Int, gap: Int, turn_length: Int) -> Bool {
  apart = if a < b { b - a } else { a - b }
  apart < gap or turn_length - apart < gap
}

// Each pin is on a track of its pitch, and a gap away from the others there and from itself.
pub spec fn is_safe(
  chosen: [Size?],
  requests: [Request],
  tracks: [Track],
  turn_length: Int,
) -> Bool {
  chosen.size == requests.size and every i in 0..requests.size {
    if chosen[i] is some(t) {
      t < tracks.size
        and tracks[t].pitch == requests[i].pitch
        and tracks[t].gap <= turn_length
        and every j in 0..requests.size {
          if j != i and chosen[j] == t {
            not clash(requests[i].place, requests[j].place, tracks[t].gap, turn_length)
          }
        }
    }
  }
}

// No track of the request's pitch has room for it.
pub spec fn is_crowded_out(
  request: Request,
  chosen: [Size?],
  requests: [Request],
  tracks: [Track],
  turn_length: Int,
) -> Bool {
  chosen.size == requests.size and every t, track in tracks {
    if track.pitch == request.pitch and track.gap <= turn_length {
      any j in 0..requests.size {
        chosen[j] == t and clash(request.place, requests[j].place, track.gap, turn_length)
      }
    }
  }
}

// There's an entry for each pitch, and it names one of the requests or none.
pub spec fn are_starts(starts: [Size?], requests: Int) -> Bool {
  starts.size > pitch.highest and every start in starts {
    if start is some(index) { index < requests }
  }
}

// Each track's ends are pins of that track, and all of its pins lie between them.
spec fn are_ends(ends: [Ends?], chosen: [Size?], places: [Int]) -> Bool {
  chosen.size == places.size
    and (every t in 0..ends.size {
      if ends[t] is some(pinned) {
        pinned.first < chosen.size
          and chosen[pinned.first] == t
          and pinned.last < chosen.size
          and chosen[pinned.last] == t
      }
    })
    and every i in 0..chosen.size {
      if chosen[i] is some(t) {
        t < ends.size
          and ends[t] is some(pinned)
          and pinned.first < places.size
          and pinned.last < places.size
          and places[pinned.first] <= places[i] <= places[pinned.last]
      }
    }
}

spec fn has_room(track: Track, end: Ends?, place: Int, places: [Int], turn_length: Int) -> Bool {
  track.gap <= turn_length
    and if end is some(pinned) {
      pinned.first < places.size
        and pinned.last < places.size
        and places[pinned.last] + track.gap
          <= place
          <= places[pinned.first] + turn_length - track.gap
    } else {
      true
    }
}

// Returns the track that each request gets, or none if no track has room for it.
//
// A pitch's requests are taken in order, going once around from the one that `starts` names for it.
pub fn assign(
  requests: [Request],
  starts: [Size?],
  tracks: [Track],
  turn_length: Parts,
) -> List<Size?> {
  proved require is_in_order(requests), every request in requests { request.place < turn_length }
  proved require are_starts(starts, requests.size)

  claim result.size == requests.size
  claim is_safe(result, requests, tracks, turn_length)
  claim every i in 0..requests.size {
    result[i] is not none or is_crowded_out(requests[i], result, requests, tracks, turn_length)
  }

  places = unroll(requests, starts, turn_length)
  tuned = List.filled_by(pitch.highest + 1, each_pitch => tracks_of(each_pitch, tracks))
  var chosen = List<Size?>.filled(requests.size, none)
  var ends = List<Ends?>.filled(tracks.size, none)
  for lap in 0..2 {
    // The pins so far leave each other room.
    invariant is_safe(chosen, requests, tracks, turn_length)
    invariant are_ends(ends, chosen, places)

    // A request that was refused stays crowded out, since no pin is ever removed.
    invariant every i in 0..requests.size {
      if chosen[i] is none and places[i] < lap * turn_length {
        is_crowded_out(requests[i], chosen, requests, tracks, turn_length)
      }
    }

    for index, request in requests {
      invariant is_safe(chosen, requests, tracks, turn_length)
      invariant are_ends(ends, chosen, places)

      // Every pin so far is behind this request, so it only has to clear a track's two ends.
      invariant every i in 0..requests.size {
        if chosen[i] is not none { places[i] < (lap + Int(i < index)) * turn_length }
      }

      invariant every i in 0..requests.size {
        if chosen[i] is none and places[i] < (lap + Int(i < index)) * turn_length {
          is_crowded_out(requests[i], chosen, requests, tracks, turn_length)
        }
      }

      if places[index] != request.place + lap * turn_length { continue }
      track = most_rested(tuned[request.pitch], places[index], tracks, ends, places, turn_length)
        else continue
      chosen[index] = track
      ends[track] = Ends { first: ends[track]?.first else index, last: index }
    }
  }

  chosen
}

fn tracks_of(wanted: Int, tracks: [Track]) -> List<Size> {
  claim every t in result { t < tracks.size and tracks[t].pitch == wanted }
  claim every t, track in tracks { track.pitch != wanted or result.has(t) }

  var found = List<Size>()
  for index, track in tracks {
    if track.pitch == wanted { found.push(index) }
  }

  found
}

// Of the candidates that have room at `place`, returns the one whose tooth has rested longest, so
// that the latest note is left to ring.
fn most_rested(
  candidates: [Size],
  place: Int,
  tracks: [Track],
  ends: [Ends?],
  places: [Int],
  turn_length: Parts,
) -> Size? {
  require ends.size == tracks.size

  claim if result is some(t) {
    t < tracks.size
      and candidates.has(t)
      and has_room(tracks[t], ends[t], place, places, turn_length)
  }

  claim if result is none {
    every t in candidates {
      t < tracks.size and not has_room(tracks[t], ends[t], place, places, turn_length)
    }
  }

  var best: Size? = none, best_last = 0
  for index in candidates {
    track = tracks[index]
    if track.gap > turn_length { continue }
    pinned = ends[index] else return index
    last = places[pinned.last]
    fits = last + track.gap <= place <= places[pinned.first] + turn_length - track.gap
    if fits and (best is none or last < best_last) {
      best = index
      best_last = last
    }
  }

  best
}

// Returns each request's place, moved to a second lap if it comes before its pitch's starting
// point.
fn unroll(requests: [Request], starts: [Size?], turn_length: Parts) -> List<Int> {
  proved require every request in requests { request.place < turn_length }
  proved require are_starts(starts, requests.size)

  claim result.size == requests.size
  claim every i, request in requests {
    result[i] == request.place or result[i] == request.place + turn_length
  }

  claim every i, a in requests {
    every j, b in requests {
      if a.pitch == b.pitch { result[i] - result[j] < turn_length }
    }
  }

  seams = starts.map(start => if start is some(index) { requests[index].place } else { 0 })
  requests.map(request => {
    if request.place < seams[request.pitch] { request.place + turn_length } else { request.place }
  })
}

// Returns, for each pitch, the request that ends its longest silence, or the earliest of several.
//
// If that silence is as long as the gap, the first pins from there can't get in the way of the
// last, and then tracks with equal gaps take as many pins as any choice could.
pub fn best_starts(requests: [Request], turn_length: Parts) -> List<Size?> {
  claim are_starts(result, requests.size)

  List.filled_by(pitch.highest + 1, each_pitch => {
    end_of_longest_silence(requests, each_pitch, turn_length)
  })
}

fn end_of_longest_silence(requests: [Request], wanted: Int, turn_length: Parts) -> Size? {
  claim if result is some(index) { index < requests.size }

  last = try requests.last_where(request => request.pitch == wanted)
  var previous = last.place - turn_length, longest = 0
  var end: Size? = none
  for index, request in requests {
    if request.pitch != wanted { continue }
    if request.place - previous > longest {
      longest = request.place - previous
      end = index
    }

    previous = request.place
  }

  end
}
