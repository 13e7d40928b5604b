// A plain model of a ship, for generated tests. It has its own matrices, knows the conventions only
// by their words, and calls nothing of the program's but what writes those words into a survey.
import ./conventions { Conventions }
import ./conventions_text
import ./helpers { map_three }

// Forward, starboard and down, in meters.
pub type Triple = [F64; 3]

// A place, and where its own forward, starboard and down axes point.
pub data Frame {
  at: Triple = [0.0; 3],
  axes: [Triple; 3] = [[1.0, 0.0, 0.0], [0.0, 1.0, 0.0], [0.0, 0.0, 1.0]],
}

pub fn moved(start: Triple, way: Triple, distance: F64 = 1.0) -> Triple {
  [start[0] + way[0] * distance, start[1] + way[1] * distance, start[2] + way[2] * distance]
}

pub fn along(axes: [Triple; 3], by: Triple) -> Triple {
  moved(moved(moved([0.0; 3], axes[0], by[0]), axes[1], by[1]), axes[2], by[2])
}

pub table direction(word: Str) -> Triple {
  "forward"   => [1.0, 0.0, 0.0]
  "aft"       => [-1.0, 0.0, 0.0]
  "starboard" => [0.0, 1.0, 0.0]
  "port"      => [0.0, -1.0, 0.0]
  "down"      => [0.0, 0.0, 1.0]
  else        => [0.0, 0.0, -1.0]
}

// A sense such as port-up names a side, and the way that the side goes.
pub fn turned(axes: [Triple; 3], sense: Str, radians: F64) -> [Triple; 3] {
  [side, way] = sense.replace("bow", "forward").split('-').map(direction) else panic("two words")
  map_three(Frame {}.axes, axis => {
    (of_side, of_way) = (dot(axis, side), dot(axis, way))
    to_side = of_side * radians.cos() - of_way * radians.sin()
    to_way = of_side * radians.sin() + of_way * radians.cos()
    along(axes, moved(moved(axis, side, to_side - of_side), way, to_way - of_way))
  })
}

pub fn dot(a: Triple, b: Triple) -> F64 { a[0] * b[0] + a[1] * b[1] + a[2] * b[2] }

pub type Carrier = hull | keel | pole

// `from` picks one of the points before this one.
pub data Shot {
  from: u8,
  is_own: Bool,
  millimeters: [i16; 3],
  degrees: [i8; 3],
  on: Carrier,
  is_lowered: Bool,
}

// The keel goes 2.8 m down. The pole swings 90 degrees bow-up about a hinge 4 m to starboard.
pub fn lowered(frame: Frame, on: Carrier, by: F64) -> Frame {
  match on {
    :hull => frame
    :keel => Frame { ..frame, at: moved(frame.at, [0.0, 0.0, 2.8], by) }
    :pole => {
      swing = turned(Frame {}.axes, "bow-up", 90.0.to_radians() * by)
      hinge = [0.0, 4.0, 0.0]
      at = moved(hinge, along(swing, moved(frame.at, hinge, -1.0)))
      Frame { at, axes: map_three(frame.axes, axis => along(swing, axis)) }
    }
  }
}

pub data Ship { text: Text, resting: List<Frame>, carriers: List<Carrier> }

pub fn build(shots: [Shot]) -> Ship {
  text = """
    ship Tern
    reference ref
    mount keel position up position down 2.8 m down
    mount pole pivot hinge position up position down 90 deg bow-up
    point hinge from ref 4 m starboard
    sensor p0 from ref 0 m up on keel
    sensor p1 from ref 0 m up on pole

    """
  var ship = Ship { text, resting: [Frame {}, Frame {}], carriers: [:keel, :pole] }
  for shot in shots {
    from = Int(shot.from) % ship.resting.size
    [aft, starboard, up] = shot.millimeters
    [roll, pitch, yaw] = shot.degrees
    ship.text.add("sensor p{ship.resting.size} from p{from} on {shot.on.name}\n")
    ship.text.add("  {aft} mm aft, {starboard} mm starboard, {up} mm up\n")
    ship.text.add("  {roll} deg starboard-up, {pitch} deg bow-up, {yaw} deg bow-port\n")
    ship.text.add(if shot.is_own { "  own-axes\n" } else { "  ship-axes\n" })
    if shot.is_lowered { ship.text.add("  with keel down, with pole down\n") }

    by = if shot.is_lowered { 1.0 } else { 0.0 }
    start = lowered(ship.resting[from], ship.carriers[from], by)
    var axes = if shot.is_own { start.axes } else { Frame {}.axes }
    at = moved(start.at, along(axes, [-F64(aft), F64(starboard), -F64(up)]), 0.001)
    for (sense, degrees) in [("bow-port", yaw), ("bow-up", pitch), ("starboard-up", roll)] {
      axes = turned(axes, sense, F64(degrees).to_radians())
    }

    ship.resting.push(lowered(Frame { at, axes }, shot.on, -by))
    ship.carriers.push(shot.on)
  }

  ship
}

pub fn Ship.is_lowered(self, point: Int, file_name: Str) -> Bool {
  file_name.contains("{@carriers[point].name}=down")
}

pub fn Ship.frame(self, point: Int, file_name: Str) -> Frame {
  lowered(@resting[point], @carriers[point], if @is_lowered(point, file_name) { 1.0 } else { 0.0 })
}

pub fn number(text: Str) -> F64 { text.to_float() else panic("it isn't a number") }

pub table size_of(unit: Str) -> F64 {
  "cm"   => 0.01
  "mm"   => 0.001
  "ft"   => 0.3048
  "inch" => 0.0254
  "deg"  => 0.017453292519943295
  else   => 1.0
}

// Adds a system named s, which has an entry for each sensor.
pub fn Ship.with_system(self, origin: Int, is_own: Bool, conventions: Conventions) -> Text {
  """
    {@text}
    system s origin p{origin} {if is_own { "own-axes" } else { "ship-axes" }}
      {conventions_text.lines(conventions).join(", ")}

    """
}

pub data SettingsFile { text: Text }

pub fn SettingsFile.rows(self) -> List<Str> { @text.lines().filter(line => line.starts_with("p")) }

pub fn SettingsFile.comment(self, name: Str) -> List<Str> {
  line =
    @text.lines().first_where(found => found.starts_with("# {name} ")) else panic("it's missing")
  copy line.words().list()[2..]
}

// In meters for "lengths", and in radians for "angles".
pub fn SettingsFile.half_digit(self, name: Str) -> F64 {
  size_of(@comment(name)[0]) / 10.0.pow(number(@comment(name)[1])) / 2.0
}

// Where a row leads, if the point that it's from is at `start`.
pub fn SettingsFile.follow(self, row: Str, start: Frame) -> Frame {
  cells = row.split(',').list()
  var end = if cells[2] == "own-axes" { start } else { Frame { at: start.at } }
  for at, word in @comment("axes") {
    meters = number(cells[3 + at]) * size_of(@comment("lengths")[0])
    end.at = moved(end.at, along(end.axes, direction(word)), meters)
  }

  for turn in @comment("order") {
    at = ["roll", "pitch", "yaw"].find(turn) else panic("it isn't a turn")
    radians = number(cells[6 + at]) * size_of(@comment("angles")[0])
    end.axes = turned(end.axes, @comment("positive")[at], radians)
  }

  end
}

// Reads words such as "2 m aft 1 m up 3 deg bow-up, 4 deg bow-port", as the commands print them.
pub fn Frame.from_words(words: [Str]) -> Frame {
  amounts = words.chunks(3).map(amount => (number(amount[0]), amount[2].trim_suffix(",")))
  var frame = Frame {}
  for (size, way) in reverse amounts {
    if way.contains("-") {
      frame.axes = turned(frame.axes, way, size.to_radians())
    } else {
      frame.at = moved(frame.at, direction(way), size)
    }
  }

  frame
}

pub fn distance(first: Triple, second: Triple) -> F64 {
  apart = moved(first, second, -1.0)
  dot(apart, apart).sqrt()
}

// How far apart the tips of two frames' axes are, which for a small turn is its radians or less.
pub fn Frame.turn_from(self, other: Frame) -> F64 {
  max(
    distance(@axes[0], other.axes[0]),
    max(distance(@axes[1], other.axes[1]), distance(@axes[2], other.axes[2])),
  )
}
