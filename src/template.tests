import sim
import ./chart
import ./turn { Divisions }

// Returns the template and the table.
fn outputs(song: Tune, teeth: Str, given: Sizes, divisions: Divisions? = none) -> (Text, Text) {
  unsized = cylinder.pin(song, comb.parse(teeth), 80, divisions)
  pinned = cylinder.fit(song, unsized, given)
  face = pinned.surface(given)
  var picture = "", rows = ""
  write_svg(song, pinned, face, piece => picture.add(piece))
  chart.write_csv(song, pinned, face, piece => rows.add(piece))
  (picture, rows)
}

// Returns each element of this name, from its attributes to the end of any text in it.
fn elements(picture: Str, name: Str) -> List<Str> {
  picture.split('<').filter(tag => tag.starts_with("{name} "))
}

fn attribute(element: Str, name: Str) -> Str {
  (element.cut_text(" {name}=\"").1 else panic("it has no {name}")).cut('"').0
}

fn length(text: Str) -> Length { Length.read(text) else panic("{text} isn't a length") }
fn number(element: Str, name: Str) -> Length { length(attribute(element, name)) }

data Area { left: Length, top: Length, right: Length, bottom: Length }

fn Area.overlaps(self, other: Area) -> Bool {
  @left < other.right and other.left < @right and @top < other.bottom and other.top < @bottom
}

fn area_of(rect: Str) -> Area {
  (left, top) = (number(rect, "x"), number(rect, "y"))
  Area { left, top, right: left + number(rect, "width"), bottom: top + number(rect, "height") }
}

fn outline_of(picture: Str) -> Area { area_of(elements(picture, "rect")[2]) }

// Returns each circle's distances from the outline's lower left corner.
fn centers(picture: Str) -> List<(Length, Length)> {
  outline = outline_of(picture)
  elements(picture, "circle").map(circle => {
    (number(circle, "cx") - outline.left, outline.bottom - number(circle, "cy"))
  })
}

// This cylinder is 157.080 mm around, so a beat of a 120-beat tune is 1.309 mm.
const wide_holes = Sizes { diameter: 50, spacing: 3, hole: 2.618, wall: 0.1, error: 0.02 }

test "it prints at true size, with the sizes and a bar of 50 mm" {
  (picture, _) = outputs(tune.parse("title Scrap\nC4 E4"), "C4 E4", wide_holes)
  page = elements(picture, "svg")[0]
  [_, _, width, height] = attribute(page, "viewBox").words().list() else panic("it has four")
  expect attribute(page, "width") == "{width}mm" and attribute(page, "height") == "{height}mm"
  expect number(elements(picture, "rect")[1], "width") == 50
  outline = outline_of(picture)
  expect outline.right - outline.left == 157.08 and outline.bottom - outline.top == 9
  for words in [">Scrap<", "50.000 mm", "3.000 mm", "2.618 mm", "0.100 mm", "0.020 mm"] {
    expect picture.contains(words)
  }
}

test "a hole that crosses the seam shows at both ends, and one that only touches it doesn't" {
  song = tune.parse("C4 D4 F4:117 D4:1/2 E4:1/2")
  expect centers(outputs(song, "C4 D4 D4 E4", wide_holes).0)
    == [(0, 3), (157.08, 3), (1.309, 9), (155.771, 6), (156.426, 12), (-0.654, 12)]
}

test "an arrow shows which way up it goes, and a line explains it" {
  (picture, _) = outputs(tune.parse("C4 E4"), "C4 E4", wide_holes)
  expect elements(picture, "polygon").size == 1
  expect elements(picture, "text").count(line => line.contains("arrow")) == 1
}

fn any_sizes() -> Sizes {
  hole = Millimeters.units(50 + Sim.below(sim.one_of([1, 1000, 9951])))
  spare = Millimeters.units(Sim.below(sim.one_of([1, 2000, 39_000])))
  least = max(5000, 5 * hole.units)
  diameter = Millimeters.units(least + Sim.below(sim.one_of([1, 50_000, 1_000_001 - least])))
  Sizes { diameter, spacing: hole + 0.05 + spare, hole, wall: 0.01, error: 0.02 }
}

// The comb has no F4.
fn any_tune() -> Tune {
  words = List.filled_by(1 + Sim.below(20), _ => {
    "{sim.one_of(["C4", "C#4", "C4+E4", "F4"])}:{1 + Sim.below(sim.one_of([4, 400]))}/7"
  })

  tune.parse(words.join(" "))
}

test "the template shows exactly the table's holes, each with a cross" (_seed: u64) {
  given = any_sizes()
  divisions: Divisions? = each(none, 2 + Sim.below(sim.one_of([30, 99_999])))
  (picture, rows) = outputs(any_tune(), "C4 C#4 C4 E4", given, divisions)
  (hole, around) = (length("{given.hole}"), length("{given.circumference()}"))
  var expected = List<(Length, Length)>()
  for row in rows.lines()[1..] {
    fields = row.split(',').list()
    for turns in -1..=1 {
      x = length(fields[6]) + around * turns
      if -hole < x * 2 < around * 2 + hole { expected.push((x, length(fields[7]))) }
    }
  }

  expect centers(picture).sorted() == expected.sorted()
  holes = picture.cut_text("<g ").1 else panic("the holes are a group")
  (circles, crosses) = (elements(holes, "circle"), elements(holes, "path"))
  expect circles.size == expected.size and crosses.size == expected.size
  for index, circle in circles {
    (x, y, r) = (number(circle, "cx"), number(circle, "cy"), number(circle, "r"))
    expect r * 2 == hole
    expect attribute(crosses[index], "d") == "M{x - r} {y} H{x + r} M{x} {y - r} V{y + r}"
  }
}

// Returns the arrow's corners, as distances from the outline's lower left corner.
fn arrow_in(picture: Str) -> List<(Length, Length)> {
  (outline, arrows) = (outline_of(picture), elements(picture, "polygon"))
  expect arrows.size == 1
  attribute(arrows[0], "points").words().map(point => {
    (x, some(y)) = point.cut(',') else panic("{point} isn't a point")
    (length(x) - outline.left, outline.bottom - length(y))
  })
}

fn expect_way_up(song: Tune, given: Sizes) {
  (picture, _) = outputs(song, "C4 C#4 C4 E4", given)
  corners = arrow_in(picture).sorted()
  (tail, tip) = (corners[0], corners[corners.size - 1])
  expect 0 < tail.0 <= 0.5 and tip.0 < length("{given.circumference()}")

  // It's clear of the bottom edge, and of the ink of any hole that tooth 1 could have.
  reach = length("{given.hole}") + number(elements(picture, "g")[0], "stroke-width")
  for (_, y) in corners {
    expect y > 0 and y * 2 + reach < length("{given.spacing}") * 2
  }

  // It's long and thin, with a blunt tail, and a head that narrows to one tip.
  barb = corners.max_by(((_, y)) => y) else panic("it has corners")
  expect corners[1].0 == tail.0 and corners[corners.size - 2].0 < tip.0
  expect barb.0 - tail.0 > tip.0 - barb.0 and tip.0 - tail.0 > (barb.1 - tip.1) * 6
  for (x, y) in corners { expect corners.has((x, tip.1 * 2 - y)) }

  // It's only tiny if the spacing is.
  expect (barb.1 - tip.1) * 12 >= min(length("{given.spacing}"), 6)
}

test "what's cut out shows its way up, at any sizes" (_seed: u64) {
  expect_way_up(any_tune(), any_sizes())
}

test "the arrow fits beside the tightest holes, and around the thinnest cylinder" {
  (diameter, spacing, hole) =
    each<(sizes.Diameter, sizes.Spacing, sizes.Hole)>((5, 0.1, 0.097), (50, 10.003, 10), (5, 50, 1))
  expect_way_up(tune.parse("C4"), Sizes { diameter, spacing, hole, wall: 0.001, error: 0.001 })
}

// These are DejaVu Sans Mono's measures, which is among the largest, with wide glyphs beyond ASCII.
fn ink_of(element: Str) -> Area {
  (x, y, font) = (number(element, "x"), number(element, "y"), number(element, "font-size"))
  var hundredths = 0
  for c in (element.cut('>').1 else "").chars {
    hundredths += if Int(c) < 128 { 61 } else { 125 }
  }

  width = (font * hundredths).div(100, :up)
  left = if element.contains(`text-anchor="end"`) { x - width } else { x }
  (above, below) = ((font * 93).div(100, :up), (font * 24).div(100, :up))
  Area { left, top: y - above, right: left + width, bottom: y + below }
}

fn expect_clear_labels(title: Str, teeth: Int, given: Sizes) {
  (picture, _) = outputs(Tune { ..tune.parse("C#4:3 C#4:1/7"), title }, "C#4 ".repeat(teeth), given)
  (outline, texts) = (outline_of(picture), elements(picture, "text"))
  for tooth in 1..=teeth {
    label = texts[texts.size - teeth + tooth - 1]
    y = outline.bottom - length("{given.spacing}") * tooth
    expect label.ends_with(">{tooth} C#4") and ink_of(label).top < y < ink_of(label).bottom
  }

  var drawn = outline
  for circle in elements(picture, "circle") {
    drawn.left = min(drawn.left, number(circle, "cx") - number(circle, "r"))
    drawn.right = max(drawn.right, number(circle, "cx") + number(circle, "r"))
  }

  page = elements(picture, "rect")[0]
  (width, height) = (number(page, "width"), number(page, "height"))
  expect picture.contains("viewBox=\"0 0 {width} {height}\"")
  areas = texts.map(text => ink_of(text)) + [drawn, area_of(elements(picture, "rect")[1])]
  for index, area in areas {
    expect area.left > 0 and area.top > 0 and area.right < width and area.bottom < height
    expect not areas[..index].any(other => other.overlaps(area))
  }
}

test "each tooth's label is level with it, and nothing overlaps or is cut off" (_seed: u64) {
  title = sim.one_of(["W", "é", "曲"]).repeat(Sim.below(sim.one_of([10, 300])))
  expect_clear_labels(title, 1 + Sim.below(sim.one_of([3, 120])), any_sizes())
}

test "the largest comb's labels are clear at the closest spacing" {
  given = Sizes { diameter: 5, spacing: 0.1, hole: 0.05, wall: 0.01, error: 0.02 }
  expect_clear_labels("Scrap", 1000, given)
}

test "a title can't break the template" {
  song = Tune { ..tune.parse("C4"), title: "<b> & \u{1}\u{ffff}" }
  expect outputs(song, "C4", wide_holes).0.contains(">&lt;b&gt; &amp; \u{fffd}\u{fffd}</text>")
}
