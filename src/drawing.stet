// Top and side drawings in SVG, with the bow to the right. Labels go in a row above the ship and a
// row below it, since sensors are often too close together for a label beside each.
import markup
import vectors { Vec2, vec2 }
import ./geometry { Direction, Offset, Pose }
import ./layout { Layout }
import ./report
import ./survey { Arrangement, Hull, PointId, Survey, positions_in_words, reference }

pub table View | title: Str                  | down_the_page: Direction | up_the_page: Direction {
  top          | "Top view"                  | :starboard               | :port
  side         | "Side view, from starboard" | :down                    | :up
}

type Spot = Vec2<F64>

// These are in pixels.
const margin = 30.0
const min_width = 1200.0
const max_plot_height = 520.0
const plot_top = 170.0
const plot_padding = 35.0
const character_width = 7.6

// How a view is laid on the page. It's the same wherever the mounts are, so drawings can be
// compared.
pub type Sheet {
  pub readonly view: View,
  width: F64,
  plot_bottom: F64,
  pixels_per_meter: F64,
  // Where the reference is on the page.
  origin: Spot,
}

fn View.meters(self, offset: Offset) -> Spot {
  vec2(F64(offset.forward), F64(offset.along(@down_the_page))) / 1e9
}

pub fn Sheet.new(survey: Survey, layout: Layout, view: View) -> Sheet {
  // Each row has half of the labels, and those may be the widest.
  widths =
    List.filled_by(survey.points.size, id => label_width(survey, id)).sorted_by(pixels => pixels)
  row_width = widths[widths.size / 2..].sum()
  width = max(min_width, row_width + 2.0 * margin)

  (low, high) = extent(survey, layout, view)
  size = high - low
  pixels_per_meter = min((width - 2.0 * (margin + plot_padding)) / size.x, max_plot_height / size.y)
  plot_bottom = plot_top + size.y * pixels_per_meter + 2.0 * plot_padding
  middle = vec2(width, plot_top + plot_bottom) / 2.0
  origin = middle - (low + high) / 2.0 * pixels_per_meter
  Sheet { view, width, plot_bottom, pixels_per_meter, origin }
}

// The corners of a box, in meters, around the hull and everywhere that a point can be.
fn extent(survey: Survey, layout: Layout, view: View) -> (Spot, Spot) {
  var offsets = if survey.hull is some(hull) { [hull.least, hull.most] } else { List<Offset>() }
  for id in 0..survey.points.size {
    for position in 0..layout.position_count(id) { offsets.push(layout.pose_in(id, position).at) }
  }

  // It's at least a meter across, so that a survey with one point has a scale.
  var low = vec2(-0.5, -0.5), high = vec2(0.5, 0.5)
  for offset in offsets {
    low = low.min(view.meters(offset))
    high = high.max(view.meters(offset))
  }

  (low, high)
}

fn Sheet.spot(self, offset: Offset) -> Spot { @origin + @view.meters(offset) * @pixels_per_meter }

fn label_width(survey: Survey, id: PointId) -> F64 {
  max(F64(survey.points[id].name.size) * character_width + 12.0, 124.0)
}

fn px(pixels: F64) -> Text { pixels.to_fixed(1) }

fn xy(spot: Spot) -> Text { "{px(spot.x)},{px(spot.y)}" }

pub fn Sheet.draw(self, survey: Survey, layout: Layout, arrangement: Arrangement) -> Text {
  poses = List.filled_by(survey.points.size, id => layout.pose(PointId(id), arrangement))
  var parts = @grid()
  if survey.hull is some(hull) { parts.push(@outline(hull)) }
  by_height = List.filled_by(poses.size, id => PointId(id)).sorted_by(id => @spot(poses[id].at).y)
  parts.append(@labels(survey, poses, by_height[..poses.size / 2], is_upper: true))
  parts.append(@labels(survey, poses, by_height[poses.size / 2..], is_upper: false))
  parts.append(@arms(survey, poses))
  for id, pose in poses { parts.append(@marker(survey, id, pose, layout.at_rest(id))) }

  height = @plot_bottom + 150.0
  page: Html = """
    <svg xmlns="http://www.w3.org/2000/svg" viewBox="0 0 {px(@width)} {px(height)}" width="{px(@width)}" height="{px(height)}" font-family="sans-serif" font-size="11" fill="#334155">
    <rect width="100%" height="100%" fill="white"/>
    <text x="{margin}" y="36" font-size="20" font-weight="bold">{survey.ship}</text>
    <text x="{margin}" y="58" font-size="14">{@view.title}{positions_in_words(survey.mounts, arrangement)}</text>
    {parts}
    <text x="{margin}" y="{px(height - 34.0)}">Forward is to the right, and {@view.up_the_page.name} is at the top. Squares are {@square_meters()} m. Lengths are from {survey.points[reference].name}.</text>
    <text x="{margin}" y="{px(height - 16.0)}">● sensor, with a line along its own forward axis · ■ surveyed point · <tspan fill="#c2410c">orange is on a mount, and ○ is where it rests</tspan></text>
    </svg>

    """
  page.xml()
}

// The smallest of 1, 2, 5, 10 and so on that's easy to see.
fn Sheet.square_meters(self) -> F64 {
  var tenths = 1
  loop {
    for factor in [1, 2, 5] {
      meters = F64(tenths * factor) / 10.0
      if meters * @pixels_per_meter >= 40.0 { return meters }
    }

    tenths *= 10
  }
}

fn Sheet.grid(self) -> List<Html> {
  step = @square_meters() * @pixels_per_meter
  right = @width - margin
  var path = ""
  var x = margin + (@origin.x - margin).floor_mod(step)
  while x <= right {
    path.add("M{px(x)},{plot_top}V{px(@plot_bottom)}")
    x += step
  }

  var y = plot_top + (@origin.y - plot_top).floor_mod(step)
  while y <= @plot_bottom {
    path.add("M{margin},{px(y)}H{px(right)}")
    y += step
  }

  axes = "M{margin},{px(@origin.y)}H{px(right)}M{px(@origin.x)},{plot_top}V{px(@plot_bottom)}"
  [
    "<path d=\"{path}\" stroke=\"#e8edf3\"/>\n",
    "<path d=\"{axes}\" stroke=\"#94a3b8\" stroke-dasharray=\"10 3 2 3\"/>\n",
  ]
}

// A survey only gives the hull's extent, so this is a sketch that fills it.
fn Sheet.outline(self, hull: Hull) -> Html {
  corner = @spot(hull.least)
  size = @spot(hull.most) - corner
  shape = match @view {
    :top => [
      (0.0, 0.08),
      (0.1, 0.0),
      (0.62, 0.0),
      (0.88, 0.0),
      (1.0, 0.5),
      (0.88, 1.0),
      (0.62, 1.0),
      (0.1, 1.0),
      (0.0, 0.92),
    ]
    :side => [
      (0.0, 0.0),
      (0.1, 0.0),
      (0.9, 0.0),
      (0.95, 0.0),
      (1.0, 0.0),
      (0.95, 1.0),
      (0.88, 1.0),
      (0.12, 1.0),
      (0.0, 0.55),
    ]
  }

  at = shape.map(((x, y)) => xy(corner + vec2(x, y).times(size)))
  path = "M{at[0]}L{at[1]}L{at[2]}Q{at[3]} {at[4]}Q{at[5]} {at[6]}L{at[7]}L{at[8]}Z"
  "<path d=\"{path}\" fill=\"#bae6fd\" fill-opacity=\"0.35\" stroke=\"#64748b\" stroke-width=\"1.5\"/>\n"
}

fn color(survey: Survey, id: PointId) -> Str {
  point = survey.points[id]
  if point.mount is not none { "#c2410c" } else if point.is_sensor { "#0369a1" } else { "#334155" }
}

// Joins what's on a swinging mount to its pivot.
fn Sheet.arms(self, survey: Survey, poses: [Pose]) -> List<Html> {
  var parts = List<Html>()
  for id, point in survey.points {
    pivot = survey.mounts[point.mount else continue].pivot else continue
    path = "M{xy(@spot(poses[pivot].at))}L{xy(@spot(poses[id].at))}"
    parts.push(
      "<path d=\"{path}\" stroke=\"#c2410c\" stroke-opacity=\"0.4\" stroke-width=\"4\"/>\n"
    )
  }

  parts
}

fn Sheet.marker(self, survey: Survey, id: PointId, pose: Pose, resting: Pose) -> List<Html> {
  spot = @spot(pose.at)
  ink = color(survey, id)
  var parts = List<Html>()
  if pose.at != resting.at {
    rest = @spot(resting.at)
    parts.push("<path d=\"M{xy(rest)}L{xy(spot)}\" stroke=\"{ink}\" stroke-dasharray=\"3 3\"/>\n")
    parts.push(
      "<circle cx=\"{px(rest.x)}\" cy=\"{px(rest.y)}\" r=\"3.5\" fill=\"white\" stroke=\"{ink}\"/>\n"
    )
  }

  if survey.points[id].is_sensor {
    tip = spot + @view.meters(Offset { forward: 1_000_000_000 }.turned(pose.tilt)) * 16.0
    parts.push("<path d=\"M{xy(spot)}L{xy(tip)}\" stroke=\"{ink}\" stroke-width=\"2\"/>\n")
    parts.push("<circle cx=\"{px(spot.x)}\" cy=\"{px(spot.y)}\" r=\"4\" fill=\"{ink}\"/>\n")
  } else {
    parts.push(
      "<rect x=\"{px(spot.x - 3.0)}\" y=\"{px(spot.y - 3.0)}\" width=\"6\" height=\"6\" fill=\"{ink}\"/>\n"
    )
  }

  parts
}

fn Sheet.labels(self, survey: Survey, poses: [Pose], row: [PointId], is_upper: Bool) -> List<Html> {
  ids = row.sorted_by(id => poses[id].at.forward)
  centers =
    spread(ids.map(id => @spot(poses[id].at).x), ids.map(id => label_width(survey, id)), @width)
  top = if is_upper { plot_top - 74.0 } else { @plot_bottom + 52.0 }
  leader_y = if is_upper { top + 34.0 } else { top - 14.0 }
  var parts = List<Html>()
  for at, id in ids {
    x = px(centers[at])
    ink = color(survey, id)
    offset = poses[id].at
    parts.push("""
      <path d="M{x},{px(leader_y)}L{xy(@spot(offset))}" stroke="{ink}" stroke-opacity="0.35"/>
      <text x="{x}" y="{px(top)}" text-anchor="middle" font-weight="bold" fill="{ink}">{survey.points[id].name}</text>
      <text x="{x}" y="{px(top + 14.0)}" text-anchor="middle">{report.length(offset, :forward, :aft)}</text>
      <text x="{x}" y="{px(top + 28.0)}" text-anchor="middle">{report.length(offset, @view.down_the_page, @view.up_the_page)}</text>

      """)
  }

  parts
}

// Moves labels from the centers that they want, which are in order, until none overlaps another or
// a margin. The result is halfway between pushing them to the right and pushing them to the left.
fn spread(wanted: [F64], widths: [F64], page_width: F64) -> List<F64> {
  rightward = pushed_left(pushed_right(wanted, widths), widths, page_width)
  leftward = pushed_right(pushed_left(wanted, widths, page_width), widths)
  List.filled_by(wanted.size, at => (rightward[at] + leftward[at]) / 2.0)
}

fn pushed_right(take centers: List<F64>, widths: [F64]) -> List<F64> {
  var edge = margin
  for at, edit center in centers {
    center = max(center, edge + widths[at] / 2.0)
    edge = center + widths[at] / 2.0
  }

  centers
}

fn pushed_left(take centers: List<F64>, widths: [F64], page_width: F64) -> List<F64> {
  var edge = page_width - margin
  for at, edit center in reverse centers {
    center = min(center, edge - widths[at] / 2.0)
    edge = center - widths[at] / 2.0
  }

  centers
}
