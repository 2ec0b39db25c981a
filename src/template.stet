// The template to wrap around the cylinder and drill through. It prints at true size, since the
// picture's unit is a millimeter.

import markup
import printf
import ./comb { Comb }
import ./cylinder { Cylinder }
import ./pitch
import ./sizes { Millimeters, Sizes }
import ./surface { Spot, Surface }
import ./tune { Tune }

// A length on the page. It has one more place than a size, so that a hole's radius is exact.
type Length = Decimal(4)

fn on_page(size: Millimeters) -> Length { Length.units(10 * size.units) }

const margin: Length = 6
const bar_length: Length = 50
const tick_length: Length = 1.5
const clearance: Length = 0.5  // around a tick
const outline_stroke: Length = 0.1

// The arrow is this large, unless the first tooth's holes leave it less room.
const arrow_length: Length = 10
const arrow_barb: Length = 1.5   // from its middle line
const arrow_start: Length = 0.2  // from 0°

const title_font: Length = 4
const caption_font: Length = 2.8
const label_font: Length = 2

// A line of text is given a quarter more than its font's size.
fn line_height(font: Length) -> Length { (font * 5).div(4, :up) }

// A monospace letter is about 0.6 of its font's size wide. Any other character may come from a
// wider font, and gets a letter's room for each of its bytes.
fn text_width(text: Str, font: Length) -> Length { (font * text.size * 2).div(3, :up) }

// Where things go on one cylinder's page.
data Layout {
  left: Length,  // these four are the outline's
  top: Length,
  width: Length,
  height: Length,
  hole: Length,
  columns: Int,  // of labels, which take turns if the teeth are too close for one column
  column_width: Length,
}

fn Layout.new(teeth: Comb, given: Sizes, top: Length) -> Layout {
  needed = line_height(label_font).units.ceil_div(on_page(given.spacing).units)
  columns = min(needed, teeth.size)
  column_width = text_width("{teeth.size} C#4", label_font) + tick_length + clearance * 2

  // A hole that crosses the seam hangs over the outline by up to its width.
  hole = on_page(given.hole)
  Layout {
    left: margin + column_width * columns + hole,
    top,
    width: on_page(given.circumference()),
    height: on_page(given.length(teeth.size)),
    hole,
    columns,
    column_width,
  }
}

fn Layout.y(self, along: Millimeters) -> Length { @top + @height - on_page(along) }
fn Layout.hole_stroke(self) -> Length { min(@hole.div(10, :up), 0.08) }

// Passes the template to `write` a piece at a time, since a long tune's is too large to keep.
pub fn write_svg<E>(song: Tune, pinned: Cylinder, face: Surface, write: fn(Str) fails E) {
  title = printf.replace_control_chars(song.title else "Drilling template")
  above = heading(title, face.sizes, pinned.comb.size)
  layout = Layout(pinned.comb, face.sizes, above.bottom + margin)
  width = max(above.right, layout.left + layout.width + layout.hole) + margin
  height = layout.top + layout.height + margin
  write("<svg xmlns=\"http://www.w3.org/2000/svg\" width=\"{width}mm\" height=\"{height}mm\" ")
  write("viewBox=\"0 0 {width} {height}\" font-family=\"monospace\">\n")
  background: Html = """
    <rect width="{width}" height="{height}" fill="white"/>
    {above.parts}
    {labels(layout, pinned.comb, face.sizes)}
    <rect x="{layout.left}" y="{layout.top}" width="{layout.width}" height="{layout.height}" fill="none" stroke="black" stroke-width="{outline_stroke}"/>
    {arrow(layout, face.sizes)}

    """

  write(background.xml())
  write("<g fill=\"none\" stroke=\"black\" stroke-width=\"{layout.hole_stroke()}\">\n")
  for pin in pinned.pins { write_hole(layout, face.spot(pin.place, pin.tooth), write) }

  write("</g>\n</svg>\n")
}

// What goes above the outline, and how far it reaches.
data Heading { parts: List<Html> = [], right: Length = margin, bottom: Length = margin }

fn Heading.add_line(edit self, text: Str, font: Length) {
  @parts.push("<text x=\"{margin}\" y=\"{@bottom + font}\" font-size=\"{font}\">{text}</text>\n")
  @right = max(@right, margin + text_width(text, font))
  @bottom += line_height(font) + clearance
}

fn Heading.add_bar(edit self) {
  @parts.push("<rect x=\"{margin}\" y=\"{@bottom}\" width=\"{bar_length}\" height=\"1\"/>\n")
  @right = max(@right, margin + bar_length)
  @bottom += 1
}

fn heading(title: Str, given: Sizes, teeth: Size) -> Heading {
  var lines = Heading {}
  lines.add_line(title, title_font)
  for caption in [
    "Diameter {given.diameter} mm, spacing {given.spacing} mm",
    "Hole {given.hole} mm, wall {given.wall} mm, error {given.error} mm",
    "{given.circumference()} mm around and {given.length(teeth)} mm long",
    "The arrow below tooth 1 points from 0° the way that around grows",
    "At true size, this bar is 50 mm long:",
  ] {
    lines.add_line(caption, caption_font)
  }

  lines.add_bar()
  lines
}

// Each label is level with its tooth. Ticks lead from it to the outline, between any other columns.
fn labels(layout: Layout, teeth: Comb, given: Sizes) -> List<Html> {
  var parts = List<Html>()
  for index, tooth in teeth {
    y = layout.y(given.along(index))
    var ticks = "", edge = layout.left - layout.hole
    for column in 0..=index % layout.columns {
      if column > 0 { edge -= layout.column_width }
      ticks.add("M{edge - clearance} {y} h-{tick_length}")
    }

    (x, baseline) = (edge - tick_length - clearance * 2, y + label_font.div(3, :down))
    parts.push("""
      <text x="{x}" y="{baseline}" font-size="{label_font}" text-anchor="end">{index + 1} {pitch.name(tooth.pitch)}</text>
      <path d="{ticks}" stroke="black" stroke-width="0.04"/>

      """)
  }

  parts
}

// Once the template is cut out, only this shows which way up it goes. It's solid, unlike a hole,
// and takes the middle of the strip between the outline's ink and that of the first tooth's holes.
fn arrow(layout: Layout, given: Sizes) -> Html {
  high = on_page(given.along(0)) - (layout.hole + layout.hole_stroke()).div(2, :up)
  low = min(outline_stroke.div(2, :up), high.div(3, :down))
  barb = min((high - low).div(3, :down), arrow_barb)
  (tail, y) = (layout.left + arrow_start, layout.top + layout.height - (low + high).div(2, :down))
  tip = tail + min(barb * 16, arrow_length)
  (neck, shaft) = (tip - barb * 3, barb.div(4, :up))
  upper = "{tail},{y - shaft} {neck},{y - shaft} {neck},{y - barb}"
  lower = "{neck},{y + barb} {neck},{y + shaft} {tail},{y + shaft}"
  "<polygon points=\"{upper} {tip},{y} {lower}\"/>"
}

// A hole that crosses the seam is drawn again, a turn away.
fn write_hole<E>(layout: Layout, spot: Spot, write: fn(Str) fails E) {
  (around, y, radius) = (on_page(spot.around), layout.y(spot.along), layout.hole.div(2, :down))
  x = layout.left + around
  write(mark(x, y, radius))
  if around < radius { write(mark(x + layout.width, y, radius)) }
  if around + radius > layout.width { write(mark(x - layout.width, y, radius)) }
}

fn mark(x: Length, y: Length, radius: Length) -> Text {
  cross = "M{x - radius} {y} H{x + radius} M{x} {y - radius} V{y + radius}"
  "<circle cx=\"{x}\" cy=\"{y}\" r=\"{radius}\"/><path d=\"{cross}\"/>\n"
}
