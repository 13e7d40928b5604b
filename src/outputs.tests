// Generates a survey as text, and compares every settings file with a plain model. The model has
// its own matrices, knows the conventions only by their words, and calls nothing of the program's.
import ./conventions { Conventions }
import ./conventions_text
import ./helpers { map_three, surveyed }

// Forward, starboard and down, in meters.
type Triple = [F64; 3]

// A place, and where its own forward, starboard and down axes point.
data Frame {
  at: Triple = [0.0; 3],
  axes: [Triple; 3] = [[1.0, 0.0, 0.0], [0.0, 1.0, 0.0], [0.0, 0.0, 1.0]],
}

fn moved(start: Triple, way: Triple, distance: F64 = 1.0) -> Triple {
  [start[0] + way[0] * distance, start[1] + way[1] * distance, start[2] + way[2] * distance]
}

fn along(axes: [Triple; 3], by: Triple) -> Triple {
  moved(moved(moved([0.0; 3], axes[0], by[0]), axes[1], by[1]), axes[2], by[2])
}

table direction(word: Str) -> Triple {
  "forward"   => [1.0, 0.0, 0.0]
  "aft"       => [-1.0, 0.0, 0.0]
  "starboard" => [0.0, 1.0, 0.0]
  "port"      => [0.0, -1.0, 0.0]
  "down"      => [0.0, 0.0, 1.0]
  else        => [0.0, 0.0, -1.0]
}

// A sense such as port-up names a side, and the way that the side goes.
fn turned(axes: [Triple; 3], sense: Str, radians: F64) -> [Triple; 3] {
  [side, way] = sense.replace("bow", "forward").split('-').map(direction) else panic("two words")
  map_three(Frame {}.axes, axis => {
    (of_side, of_way) = (dot(axis, side), dot(axis, way))
    to_side = of_side * radians.cos() - of_way * radians.sin()
    to_way = of_side * radians.sin() + of_way * radians.cos()
    along(axes, moved(moved(axis, side, to_side - of_side), way, to_way - of_way))
  })
}

fn dot(a: Triple, b: Triple) -> F64 { a[0] * b[0] + a[1] * b[1] + a[2] * b[2] }

type Carrier = hull | keel | pole

// `from` picks one of the points before this one.
data Shot {
  from: u8,
  is_own: Bool,
  millimeters: [i16; 3],
  degrees: [i8; 3],
  on: Carrier,
  is_lowered: Bool,
}

// The keel goes 2.8 m down. The pole swings 90 degrees bow-up about a hinge 4 m to starboard.
fn lowered(frame: Frame, on: Carrier, by: F64) -> Frame {
  match on {
    :hull => frame
    :keel => Frame { ..frame, at: moved(frame.at, [0.0, 0.0, 2.8], by) }
    :pole => {
      swing = turned(Frame {}.axes, "bow-up", 90.0.to_radians() * by)
      hinge = [0.0, 4.0, 0.0]
      at = moved(hinge, along(swing, moved(frame.at, hinge, -1.0)))
      Frame { at, axes: map_three(frame.axes, axis => along(swing, axis)) }
    }
  }
}

data Ship { text: Text, resting: List<Frame>, carriers: List<Carrier> }

fn build(shots: [Shot]) -> Ship {
  text = """
    mount keel position up position down 2.8 m down
    mount pole pivot hinge position up position down 90 deg bow-up
    point hinge from ref 4 m starboard
    sensor p0 from ref 0 m up on keel
    sensor p1 from ref 0 m up on pole

    """
  var ship = Ship { text, resting: [Frame {}, Frame {}], carriers: [:keel, :pole] }
  for shot in shots {
    from = Int(shot.from) % ship.resting.size
    [aft, starboard, up] = shot.millimeters
    [roll, pitch, yaw] = shot.degrees
    ship.text.add("sensor p{ship.resting.size} from p{from} on {shot.on.name}\n")
    ship.text.add("  {aft} mm aft, {starboard} mm starboard, {up} mm up\n")
    ship.text.add("  {roll} deg starboard-up, {pitch} deg bow-up, {yaw} deg bow-port\n")
    ship.text.add(if shot.is_own { "  own-axes\n" } else { "  ship-axes\n" })
    if shot.is_lowered { ship.text.add("  with keel down, with pole down\n") }

    by = if shot.is_lowered { 1.0 } else { 0.0 }
    start = lowered(ship.resting[from], ship.carriers[from], by)
    var axes = if shot.is_own { start.axes } else { Frame {}.axes }
    at = moved(start.at, along(axes, [-F64(aft), F64(starboard), -F64(up)]), 0.001)
    for (sense, degrees) in [("bow-port", yaw), ("bow-up", pitch), ("starboard-up", roll)] {
      axes = turned(axes, sense, F64(degrees).to_radians())
    }

    ship.resting.push(lowered(Frame { at, axes }, shot.on, -by))
    ship.carriers.push(shot.on)
  }

  ship
}

fn Ship.is_lowered(self, point: Int, file_name: Str) -> Bool {
  file_name.contains("{@carriers[point].name}=down")
}

fn Ship.frame(self, point: Int, file_name: Str) -> Frame {
  lowered(@resting[point], @carriers[point], if @is_lowered(point, file_name) { 1.0 } else { 0.0 })
}

fn comment(file: Str, name: Str) -> List<Str> {
  line =
    file.lines().first_where(found => found.starts_with("# {name} ")) else panic("it's missing")
  copy line.words().list()[2..]
}

fn number(text: Str) -> F64 { text.to_float() else panic("it isn't a number") }

table size_of(unit: Str) -> F64 {
  "cm"   => 0.01
  "mm"   => 0.001
  "ft"   => 0.3048
  "inch" => 0.0254
  "deg"  => 0.017453292519943295
  else   => 1.0
}

fn expect_row_to_lead_to(target: Frame, start: Frame, file: Str, cells: [Str]) {
  lengths = comment(file, "lengths")
  angles = comment(file, "angles")
  var axes = if cells[2] == "own-axes" { start.axes } else { Frame {}.axes }
  for at, word in comment(file, "axes") {
    actual = dot(moved(target.at, start.at, -1.0), along(axes, direction(word)))
    half_digit = size_of(lengths[0]) / 10.0.pow(number(lengths[1])) / 2.0
    expect (number(cells[3 + at]) * size_of(lengths[0]) - actual).abs() <= half_digit + 1e-7
  }

  for turn in comment(file, "order") {
    at = ["roll", "pitch", "yaw"].find(turn) else panic("it isn't a turn")
    axes = turned(axes, comment(file, "positive")[at], number(cells[6 + at]) * size_of(angles[0]))
  }

  half_digit = size_of(angles[0]) / 10.0.pow(number(angles[1])) / 2.0
  for at, axis in axes {
    apart = moved(axis, target.axes[at], -1.0)
    expect dot(apart, apart).sqrt() <= 3.0 * half_digit + 1e-12
  }
}

test "every entry is where the model puts it, and only a lowered sensor's entries change" (
  shots: [Shot; 5],
  conventions: Conventions,
  origin: u8,
  is_own: Bool,
) {
  ship = build(shots)
  from = Int(origin) % ship.resting.size
  (survey, layout) = surveyed("""
    {ship.text}
    system s origin p{from} {if is_own { "own-axes" } else { "ship-axes" }}
      {conventions_text.lines(conventions).join(", ")}
    """)
  var files = Map<Text, Text>()
  each_file(survey, layout, arrangements(survey.mounts), (name, text) => {
    if name.ends_with(".csv") { files[name] = text }
  })

  expect files.size == 4
  raised =
    (files.get("keel=up/pole=up/s.csv") else "").lines().filter(line => line.starts_with("p"))
  for name, file in files {
    rows = file.lines().filter(line => line.starts_with("p"))
    expect rows.size == ship.resting.size
    for to, row in rows {
      expect_row_to_lead_to(
        ship.frame(to, name),
        ship.frame(from, name),
        file,
        row.split(',').list(),
      )
      is_together =
        ship.carriers[from] == ship.carriers[to] and (is_own or ship.carriers[to] == :keel)
      is_untouched = not ship.is_lowered(from, name) and not ship.is_lowered(to, name)
      has_swung = ship.carriers[from] == :pole and ship.is_lowered(from, name)
      if is_together or is_untouched {
        expect row == raised[to]
      } else if is_own or ship.carriers[to] == :pole or not has_swung {
        // That leaves the ship's axes from an origin that has swung, which may have gone nowhere,
        // or just as far as the keel.
        expect row != raised[to]
      }
    }

    expect settings_file.read_back(survey, layout, file).rows.all(row => row.is_as_surveyed)
  }
}
