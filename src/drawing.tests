import ./helpers { id_of, loaded, surveyed }
import ./model { Frame, Shot, Triple, build, direction, distance, dot, moved, number }

test "forward is to the right, and port or up is at the top" {
  (survey, layout) = surveyed("sensor gnss from ref 8 m forward, 2 m port, 4 m up")
  (view, meters_above) = each((View.top, 2.0), (View.side, 4.0))
  sheet = Sheet(survey, layout, view)
  spot = sheet.spot(layout.at_rest(id_of(survey, "gnss")).at)
  expect ((spot - sheet.origin) / sheet.pixels_per_meter - vec2(8.0, -meters_above)).length() < 1e-9
  expect sheet.draw(survey, layout, []).contains("<circle cx=\"{px(spot.x)}\" cy=\"{px(spot.y)}\"")
}

test "a lowered sensor is drawn where it is, inside the plot" {
  (survey, layout) = surveyed("""
    mount keel position flush position lowered 30 m down
    sensor adcp from ref 5 m down on keel
    """)
  sheet = Sheet(survey, layout, :side)
  svg = sheet.draw(survey, layout, [1])
  expect svg.contains("from starboard, with keel lowered<") and svg.contains(">35.000 m down<")
  expect sheet.spot(layout.pose(id_of(survey, "adcp"), [1]).at).y < sheet.plot_bottom
}

test "a survey of one point is drawn, and the ship's name is escaped" {
  (survey, layout) = surveyed("")
  svg = Sheet(survey, layout, each(View.all)).draw(Survey { ..survey, ship: "<A&B>" }, layout, [])
  expect svg.contains("&lt;A&amp;B&gt;") and not svg.contains("NaN")
}

test "labels never overlap or leave the page" (labels: [(u16, u8)], spare: u8) {
  widths = labels.map(((_, width)) => F64(width))
  page_width = widths.sum() + 2.0 * margin + F64(spare)
  centers = spread(labels.map(((wanted, _)) => F64(wanted)).sorted_by(x => x), widths, page_width)
  var edge = margin
  for at, center in centers {
    expect center - widths[at] / 2.0 >= edge
    edge = center + widths[at] / 2.0
  }

  expect edge <= page_width - margin
}

// A drawing as a person would read it, with the scale taken from its grid and its caption.
data Picture { lines: List<Text>, down_the_page: Str, origin: Spot, pixels_per_meter: F64 }

fn between(text: Str, before: Str, after: Str) -> Str {
  (text.cut_text(before).1 else panic("{before} is missing")).cut_text(after).0
}

fn attribute(line: Str, name: Str) -> Text { between(line, " {name}=\"", "\"") }

fn spot_of(line: Str, x: Str, y: Str) -> Spot {
  vec2(number(attribute(line, x)), number(attribute(line, y)))
}

// The places that a path of M, L and Q commands names.
fn spots_on(path: Str) -> List<Spot> {
  pairs = attribute(path, "d").split_in(ascii_set("MLQZ ")).filter(pair => not pair.is_empty())
  pairs.map(pair => vec2(number(pair.cut(',').0), number(pair.cut(',').1 else "")))
}

fn Picture.new(svg: Str, down_the_page: Str) -> Picture {
  lines = svg.lines().map(line => Text(line))
  [grid, axes] = lines.filter(line => line.contains("H") and line.starts_with("<path"))
    else panic("there's a grid, and the axes")
  columns = attribute(grid, "d").split('M').filter(line => line.contains("V"))
  xs = columns.map(line => number(line.cut(',').0))
  meters = number(between(svg, "Squares are ", " m.")) * F64(xs.size - 1)
  [_, level, upright] = attribute(axes, "d").split('M').list() else panic("there are two axes")
  origin = vec2(number(upright.cut(',').0), number(between(level, ",", "H")))
  Picture { lines, down_the_page, origin, pixels_per_meter: (xs[xs.size - 1] - xs[0]) / meters }
}

fn Picture.having(self, part: Str) -> List<Text> { @lines.filter(line => line.contains(part)) }

fn Picture.flattened(self, arrow: Triple) -> Spot {
  vec2(dot(arrow, direction("forward")), dot(arrow, direction(@down_the_page)))
}

// Places are written to a tenth of a pixel, and so are the grid's lines.
fn Picture.is_at(self, spot: Spot, place: Triple) -> Bool {
  (spot - @origin - @flattened(place) * @pixels_per_meter).length() <= 0.3
}

fn Picture.joins(self, path: Str, start: Triple, end: Triple) -> Bool {
  spots_on(path) is [first, second] and @is_at(first, start) and @is_at(second, end)
}

// A label is a name and two lengths, after the line that leads from it to its point.
fn expect_label(picture: Picture, name: Str, place: Triple) {
  at = picture.lines.find_where(line => line.ends_with(">{name}</text>")) else panic("no label")
  [start, end] = spots_on(picture.lines[at - 1]) else panic("a leader has two ends")
  expect start.x == number(attribute(picture.lines[at], "x")) and picture.is_at(end, place)
  for (line, way) in [(at + 1, "forward"), (at + 2, picture.down_the_page[..])] {
    said = Frame.from_words(between(picture.lines[line], ">", "<").words().list()).at
    wanted = moved([0.0; 3], direction(way), dot(place, direction(way)))
    expect distance(said, wanted) <= 0.000_500_1
    expect number(attribute(picture.lines[line], "x")) == start.x
  }
}

test "every mark and label is where the model puts its point" (shots: [Shot; 4]) {
  ship = build(shots)
  (survey, layout) = loaded(ship.text)
  (view, down_the_page, top) = each((View.top, "starboard", "port"), (View.side, "down", "up"))
  (arrangement, folder) = each(([0, 0], ""), ([1, 0], "keel=down"), ([0, 1], "pole=down"))
  svg = Sheet(survey, layout, view).draw(survey, layout, arrangement.map(at => Size(at)))
  picture = Picture(svg, down_the_page)
  expect svg.contains("Forward is to the right, and {top} is at the top.")
  expect svg.contains("Lengths are from ref.") and svg.contains(">0.000 m forward<")

  hinge = [0.0, 4.0, 0.0]
  squares = picture.having("<rect x=").map(line => spot_of(line, "x", "y") + vec2(3.0, 3.0))
  expect squares is [first, second]
    and picture.is_at(first, [0.0; 3])
    and picture.is_at(second, hinge)
  expect_label(picture, "ref", [0.0; 3])
  expect_label(picture, "hinge", hinge)

  dots = picture.having(` r="4" `)
  headings = picture.having(`stroke-width="2"`)
  var rings = picture.having(` r="3.5" fill="white"`).reversed()
  var trails = picture.having(`stroke-dasharray="3 3"`).reversed()
  var arms = picture.having(`stroke-width="4"`).reversed()
  expect dots.size == ship.resting.size and headings.size == dots.size
  for point, resting in ship.resting {
    frame = ship.frame(point, folder)
    spot = spot_of(dots[point], "cx", "cy")
    expect picture.is_at(spot, frame.at)
    expect 0.0 < spot.x < number(attribute(picture.lines[0], "width"))
    expect 0.0 < spot.y < number(attribute(picture.lines[0], "height"))
    expect (attribute(dots[point], "fill") == "#c2410c") == (ship.carriers[point] != :hull)
    expect_label(picture, "p{point}", frame.at)
    expect spots_on(headings[point]) is [tail, tip]
      and tail == spot
      and (tip - tail - picture.flattened(frame.axes[0]) * 16.0).length() <= 0.15
    if ship.carriers[point] == :pole { expect picture.joins(arms.pop() else "", hinge, frame.at) }
    if distance(frame.at, resting.at) > 1e-10 {
      expect picture.is_at(spot_of(rings.pop() else "", "cx", "cy"), resting.at)
      expect picture.joins(trails.pop() else "", resting.at, frame.at)
    }
  }

  expect rings == [] and trails == [] and arms == []
}

test "the hull fills its box, with the bow forward" {
  (survey, layout) =
    surveyed("hull 38 m forward, 32 m aft, 7 m port, 9 m starboard, 4 m up, 5 m down")
  (view, down_the_page, bow) =
    each((View.top, "starboard", [38.0, 1.0, 0.0]), (View.side, "down", [38.0, 0.0, -4.0]))
  picture = Picture(Sheet(survey, layout, view).draw(survey, layout, []), down_the_page)
  outline = spots_on(picture.having("fill-opacity")[0])
  var least = outline[0], most = outline[0]
  for spot in outline {
    least = least.min(spot)
    most = most.max(spot)
  }

  expect picture.is_at(least, [-32.0, -7.0, -4.0]) and picture.is_at(most, [38.0, 9.0, 5.0])
  expect outline.filter(spot => spot.x == most.x) is [tip] and picture.is_at(tip, bow)
}
