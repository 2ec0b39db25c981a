// The pin chart as a picture: the cylinder unrolled, with a row for each tooth.

import markup
import printf
import ./cylinder { Cylinder, Pin, Unplaceable, top_speed }
import ./pitch
import ./tune { Tune }
import ./units { Nanoseconds }

// These are in pixels.
const row_height = 16
const left = 130
const top = 64
const margin = 30

// Where things go in one cylinder's picture.
data Layout { width: Int, rows: Int, period: Nanoseconds }

fn Layout.x(self, at: Int) -> F64 { F64(left) + @length(at) }
fn Layout.length(self, distance: Int) -> F64 { F64(@width) * F64(distance) / F64(@period) }
fn Layout.bottom(self) -> Int { top + @rows * row_height }

// The first tooth is at the bottom, as low notes are in a score. Row -1 is just below the cylinder.
fn Layout.y(self, row: Int) -> Int { @bottom() - row * row_height - row_height / 2 }

fn pixels(length: F64) -> Text { length.to_fixed(1) }

// Passes the picture to `write` a piece at a time, since a long tune's is too large to keep.
pub fn write_svg<E>(song: Tune, pinned: Cylinder, write: fn(Str) fails E) {
  // A pixel is 25 ms, unless that would make the picture cramped or too wide to open.
  layout = Layout {
    width: (pinned.period / (25 * top_speed)).clamp(720, 30_000),
    rows: pinned.comb.size,
    period: pinned.period,
  }

  (width, height) = (left + layout.width + margin, layout.bottom() + 2 * margin)
  title = printf.replace_control_chars(song.title else "Pin chart")
  write("<svg xmlns=\"http://www.w3.org/2000/svg\" width=\"{width}\" height=\"{height}\" ")
  write("font-family=\"sans-serif\" font-size=\"11\">\n")
  background: Html = """
    <rect width="{width}" height="{height}" fill="#fffdf7"/>
    <text x="{left}" y="24" font-size="18">{title}</text>
    <text x="{left}" y="44" fill="#555555">A dot is a pin, and its tail is the tooth's lift and recovery. A red cross is an unplaceable note.</text>
    {teeth(layout, pinned)}
    {degrees(layout)}

    """

  write(background.xml())
  write("<g fill=\"#c9a23f\">")
  for pin in pinned.pins {
    for part in tails(layout, pinned, pin) { write(part.text()) }
  }

  write("</g>\n<g fill=\"#22252b\">")
  for pin in pinned.pins { write(dot(layout, pin).text()) }
  write("</g>\n")
  for missed in pinned.unplaceable { write(cross(layout, song, pinned, missed).text()) }
  write("\n</svg>\n")
}

// Draws the comb, with lower teeth longer, and the track that each tooth rides on.
fn teeth(layout: Layout, pinned: Cylinder) -> List<Html> {
  var parts = List<Html>()
  for row, tooth in pinned.comb {
    y = layout.y(row)
    length = 10 + (pitch.highest - tooth.pitch) / 2
    brass = if row % 2 == 0 { "#f3e3b0" } else { "#f8edc9" }
    parts.push("""
      <text x="28" y="{y + 4}" text-anchor="end" fill="#555555">{row + 1}</text>
      <text x="34" y="{y + 4}">{pitch.name(tooth.pitch)}</text>
      <rect x="{left - 4 - length}" y="{y - 4}" width="{length}" height="8" fill="#8a94a0"/>
      <rect x="{left}" y="{y - row_height / 2}" width="{layout.width}" height="{row_height}" fill="{brass}"/>

      """)
  }

  parts
}

fn degrees(layout: Layout) -> List<Html> {
  var parts = List<Html>()
  for angle in 0..=360 by 15 {
    x = left + layout.width * angle / 360
    parts.push("""
      <line x1="{x}" y1="{top}" x2="{x}" y2="{layout.bottom()}" stroke="#d9c58a"/>
      <text x="{x}" y="{layout.bottom() + margin}" text-anchor="middle" fill="#555555">{angle}°</text>

      """)
  }

  parts
}

// A tail that runs past the end of the turn carries on from its start.
fn tails(layout: Layout, pinned: Cylinder, pin: Pin) -> List<Html> {
  end = pinned.release_of(pin) + pinned.comb[pin.tooth].recovery * top_speed
  var parts: List<Html> = [tail(layout, pin, pin.at, min(end, layout.period))]
  if end > layout.period { parts.push(tail(layout, pin, 0, end - layout.period)) }
  parts
}

fn tail(layout: Layout, pin: Pin, from: Int, to: Int) -> Html {
  (x, width) = (pixels(layout.x(from)), pixels(layout.length(to - from)))
  "<rect x=\"{x}\" y=\"{layout.y(pin.tooth) - 2}\" width=\"{width}\" height=\"4\"/>\n"
}

fn dot(layout: Layout, pin: Pin) -> Html {
  "<circle cx=\"{pixels(layout.x(pin.at))}\" cy=\"{layout.y(pin.tooth)}\" r=\"3\"/>\n"
}

// The cross goes on the first tooth of the note's pitch, or below the cylinder if there's none.
fn cross(layout: Layout, song: Tune, pinned: Cylinder, missed: Unplaceable) -> Html {
  note = song.notes[missed.note]
  row = pinned.comb.find_where(tooth => tooth.pitch == note.pitch) else -1
  x = pixels(layout.x(cylinder.nanoseconds_at(note.start, song.tempo)) - 4.0)
  "<path d=\"M{x} {layout.y(row) - 4} l8 8 m0 -8 l-8 8\" stroke=\"#d0281c\" stroke-width=\"2\"/>\n"
}
