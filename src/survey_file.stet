// Reads a survey from its text, a statement at a time. The rules between statements are in
// survey_rules.
import time { Date }
import ./conventions_text { Draft }
import ./geometry { Axes, Offset, Turn }
import ./stated_positions { StatedPositions }
import ./statements { Amounts, Length, Mistake, Statement }
import ./survey {
  Calibration, Entry, Hull, Leg, Measurement, Mount, MountId, Point, PointId, Position, Survey,
  System, Tolerance, no_mount,
}
import ./survey_rules { Omission }

type Keyword =
  | ship
  | reference
  | point
  | sensor
  | hull
  | mount
  | check
  | tolerance
  | system
  | calibration

// The names of one kind of thing, numbered in the order that they're declared.
type Names {
  kind: Text,
  advice: Text = "",
  ids: Map<Text, Size> = Map(),
  lines: Map<Text, Int> = Map(),
}

// Some disks don't tell capitals apart, so neither may two names differ only by those.
fn Names.declare(edit self, edit statement: Statement) -> Text {
  name = statement.read_name()
  if @lines.get(name.lower_ascii()) is some(line) {
    fail statement.mistake("there's already a {@kind} named {name}, on line {line}{@advice}")
  }

  @lines[name.lower_ascii()] = statement.line
  @ids[name] = @ids.size
  name
}

fn Names.read(self, edit statement: Statement) -> Size {
  name = statement.read_name()
  @ids.get(name) else fail statement.mistake("there's no {@kind} named {name}")
}

type Reader {
  points: List<Point> = [],
  point_names: Names = Names {
    kind: "point",
    advice: ". A second route to it starts with 'check'",
  },
  mounts: List<Mount> = [],
  mount_names: Names = Names { kind: "mount" },
  systems: List<System> = [],
  system_names: Names = Names { kind: "system" },
  omissions: List<Omission> = [],
}

pub fn read(text: Str) -> Survey {
  var by_keyword = Map<Keyword, List<Statement>>()
  for statement in statements.split(text) {
    keyword = Keyword.from_name(statement.keyword) else {
      keywords = Keyword.all.map(known => known.name).join(", ")
      fail statement.mistake(
        "'{statement.keyword}' isn't one of {keywords}. Indent it if it continues a statement"
      )
    }

    // Points and sensors share their names, and stay in the file's order.
    by_keyword.get_or_insert(if keyword == :sensor { :point } else { keyword }, []).push(statement)
  }

  var reader = Reader {}
  ship = required(by_keyword, :ship)
  var reference = required(by_keyword, :reference)
  reader.points.push(Point { name: reader.point_names.declare(edit reference) })
  reference.finish()

  // Every name is declared first, so that a statement can use one from further down.
  var points = all_of(by_keyword, :point)
  for edit statement in points {
    name = reader.point_names.declare(edit statement)
    reader.points.push(Point { name, is_sensor: statement.keyword == "sensor" })
  }

  var mounts = all_of(by_keyword, :mount)
  for edit statement in mounts { reader.read_mount(edit statement) }
  for at, edit statement in points { reader.read_point(at + 1, edit statement) }
  var systems = all_of(by_keyword, :system)
  for edit statement in systems { reader.read_system(edit statement) }
  var checks = List<Leg>(), check_statements = all_of(by_keyword, :check)
  for edit statement in check_statements { checks.push(reader.read_check(edit statement)) }
  tolerance = if at_most_one(by_keyword, :tolerance) is some(found) {
    read_tolerance(found)
  } else {
    none
  }

  survey_rules.refuse_checks_without_tolerance(checks, tolerance)
  survey_rules.refuse_unstated_carriers(reader.points, reader.mounts, reader.omissions)
  survey_rules.refuse_empty_or_stacked_mounts(reader.points, reader.mounts)
  survey_rules.refuse_unstated_axes(reader.points, reader.mounts, reader.omissions)

  calibrations = reader.read_calibrations(all_of(by_keyword, :calibration))
  survey_rules.refuse_unstated_calibrated_axes(reader.points, calibrations, reader.omissions)
  survey_rules.refuse_clashing_dates(reader.points, calibrations)
  Survey {
    ship: read_ship(ship),
    hull: if at_most_one(by_keyword, :hull) is some(found) { read_hull(found) } else { none },
    points: reader.points,
    mounts: reader.mounts,
    systems: reader.systems,
    checks,
    tolerance,
    calibrations: calibrations.sorted_by(calibration => calibration.date),
  }
}

fn all_of(by_keyword: Map<Keyword, List<Statement>>, keyword: Keyword) -> List<Statement> {
  by_keyword.get(keyword) else []
}

fn at_most_one(by_keyword: Map<Keyword, List<Statement>>, keyword: Keyword) -> Statement? {
  found = all_of(by_keyword, keyword)
  if found.get(1) is some(second) { fail second.mistake("{keyword.name} is given twice") }
  found.first()
}

fn required(by_keyword: Map<Keyword, List<Statement>>, keyword: Keyword) -> Statement {
  at_most_one(by_keyword, keyword)
    else fail Mistake { line: none, message: "a survey needs a line '{keyword.name} NAME'" }
}

fn read_ship(take statement: Statement) -> Text {
  name = statement.read_rest_of_line()
  statement.finish()
  if name.is_empty() or name.char_list().any(is_unprintable) {
    fail statement.mistake("the ship needs a name that can be printed")
  }

  name
}

// The last two aren't allowed in an SVG file.
fn is_unprintable(letter: Char) -> Bool {
  letter.is_unsafe_to_print() or Int(letter) is 0xfffe | 0xffff
}

fn read_hull(take statement: Statement) -> Hull {
  claim never panics

  one_each = "a hull has one length each for forward, aft, starboard, port, down and up"
  var lengths: [Length?; 6] = [none; 6]
  while statement.accept_amount() is some(amount) {
    :length(length) = amount else fail statement.mistake("a hull has no angles")
    edit slot = lengths[Int(statement.read_direction())]
    if slot is not none { fail statement.mistake(one_each) }
    slot = length
  }

  statement.finish()
  [some(forward), some(aft), some(starboard), some(port), some(down), some(up)] =
    lengths else fail statement.mistake(one_each)
  if forward + aft <= 0 or starboard + port <= 0 or down + up <= 0 {
    fail statement.mistake("a hull's length, beam and depth have to be above zero")
  }

  Hull {
    least: Offset { forward: -aft, starboard: -port, down: -up },
    most: Offset { forward, starboard, down },
  }
}

fn Reader.read_mount(edit self, edit statement: Statement) {
  name = @mount_names.declare(edit statement)
  if name == no_mount { fail statement.mistake("a mount can't be named {no_mount}") }
  pivot = if statement.accept("pivot") { @point_names.read(edit statement) } else { none }
  var positions = List<Position>(), position_names = Names { kind: "position" }
  while not statement.is_finished() {
    if not statement.accept("position") { fail statement.expected("'position'") }
    position = read_position(edit statement, edit position_names)
    is_moved = position.travel != Offset {} or position.swing is not none
    if positions.is_empty() and is_moved {
      fail statement.mistake("the others are measured from the first position, so it can't move")
    }

    if not positions.is_empty() and not is_moved {
      fail statement.mistake("say how far {name} moves to reach {position.name}")
    }

    if position.swing is not none and pivot is none {
      fail statement.mistake("{name} swings, so it needs 'pivot POINT' after its name")
    }

    positions.push(position)
  }

  if positions.size < 2 {
    fail statement.mistake("a mount needs at least two positions")
  }

  @mounts.push(Mount { name, line: statement.line, pivot, positions })
}

fn read_position(edit statement: Statement, edit names: Names) -> Position {
  name = names.declare(edit statement)
  var amounts = Amounts {}
  while amounts.accept(edit statement) {}
  swing = if amounts.tilt() == geometry.level() { none } else { amounts.tilt() }
  Position { name, travel: amounts.offset() else Offset {}, swing }
}

// What a point is on.
type Carrier = hull | mount(MountId)

// What a point's or a check's statement says, before any default is filled in.
data StatedMeasurement {
  line: Int,
  from: PointId,
  amounts: Amounts = Amounts {},
  axes: Axes? = none,
  carrier: Carrier? = none,
  positions: StatedPositions,
}

fn Reader.read_measurement(self, edit statement: Statement) -> StatedMeasurement {
  if not statement.accept("from") { fail statement.expected("'from'") }
  from = @point_names.read(edit statement)
  var stated = StatedMeasurement { line: statement.line, from, positions: StatedPositions(@mounts) }
  while not statement.is_finished() {
    if stated.amounts.accept(edit statement) { continue }
    if statement.accept_as(Axes.from_word) is some(axes) {
      statement.set_once(edit stated.axes, "the choice of axes", axes)
    } else if statement.accept("on") {
      carrier = @read_carrier(edit statement)
      statement.set_once(edit stated.carrier, "'on'", carrier)
    } else if not stated.positions.accept(edit statement, @mounts) {
      fail statement.expected("a number, ship-axes, own-axes, 'on' or 'with'")
    }
  }

  if stated.amounts.offset() is none and stated.amounts.tilt() is none {
    fail statement.expected("a length or an angle")
  }

  stated
}

fn Reader.read_carrier(self, edit statement: Statement) -> Carrier {
  if statement.accept(no_mount) { :hull } else { :mount(@mount_names.read(edit statement)) }
}

fn Reader.with_defaults(edit self, stated: StatedMeasurement) -> Measurement {
  StatedMeasurement { line, from, .. } = stated
  Measurement {
    line,
    from,
    axes: stated.axes else @default_axes(Omission { from, line, choice: :measurement_axes }),
    offset: stated.amounts.offset(),
    tilt: stated.amounts.tilt(),
    arrangement: stated.positions.arrangement(),
  }
}

fn Reader.read_point(edit self, id: PointId, edit statement: Statement) {
  stated = @read_measurement(edit statement)
  measurement = @with_defaults(stated)
  @points[id].measurement = measurement
  match stated.carrier {
    some(:mount(mount)) => @points[id].mount = mount
    some(:hull) => {}
    none => {
      StatedMeasurement { from, line, positions, .. } = take stated
      @omissions.push(Omission { from, line, choice: :carrier(positions) })
    }
  }
}

fn Reader.read_check(edit self, edit statement: Statement) -> Leg {
  // Reading a check changes no point, mount or system.
  claim identical(@points, old @points) and identical(@mounts, old @mounts)
  claim identical(@systems, old @systems)

  to = @point_names.read(edit statement)
  stated = @read_measurement(edit statement)
  if stated.carrier is not none {
    fail statement.mistake("a check can't say what a point is on")
  }

  if stated.from == to {
    fail statement.mistake("a check has to start from another point")
  }

  Leg { to, measurement: @with_defaults(stated), is_check: true }
}

fn read_tolerance(take statement: Statement) -> Tolerance {
  first = statement.accept_amount()
  second = statement.accept_amount()
  (some(:length(length)), some(:radians(radians))) = (first, second)
    else fail statement.mistake("a tolerance is a length and then an angle, as in '5 mm, 0.05 deg'")
  if length < 0 or radians < 0.0 { fail statement.mistake("a tolerance can't be negative") }
  statement.finish()
  Tolerance { length, degrees: radians.to_degrees() }
}

// Where an entry is measured from.
type Origin { point: PointId, axes: Axes }

fn Reader.read_system(edit self, edit statement: Statement) {
  name = @system_names.declare(edit statement)
  var draft = Draft {}, origin: Origin? = none, listed = List<(PointId, Origin?)>()
  while not statement.is_finished() {
    if draft.accept(edit statement) { continue }
    if statement.accept("origin") {
      stated = @read_origin(edit statement)
      statement.set_once(edit origin, "'origin'", stated)
    } else if statement.accept("entry") {
      to = @point_names.read(edit statement)
      listed.push((to, if statement.accept("from") { @read_origin(edit statement) } else { none }))
    } else {
      fail statement.expected("origin, axes, lengths, angles, positive, order, yaw or entry")
    }
  }

  if listed.is_empty() {
    for id, point in @points {
      if point.is_sensor { listed.push((id, none)) }
    }
  }

  if listed.is_empty() { fail statement.lacks("entry POINT") }
  usual = origin else fail statement.lacks("origin POINT")
  entries = listed.map(((to, stated)) => {
    from = stated else usual
    Entry { from: from.point, to, axes: from.axes }
  })

  @systems.push(System { name, conventions: draft.finish(statement), entries })
}

fn Reader.read_origin(edit self, edit statement: Statement) -> Origin {
  point = @point_names.read(edit statement)
  stated = statement.accept_as(Axes.from_word)
  omission = Omission { from: point, line: statement.current_line(), choice: :origin_axes }
  Origin { point, axes: stated else @default_axes(omission) }
}

// A level point's own axes are the ship's. survey_rules refuses the default for any other.
fn Reader.default_axes(edit self, take omission: Omission) -> Axes {
  @omissions.push(omission)
  :ship
}

// Each system's entries to each point, by the system's number and the point's.
type EntryIndex = Map<(Size, PointId), List<Entry>>

fn Reader.read_calibrations(self, take unread: List<Statement>) -> List<Calibration> {
  if unread.is_empty() { return [] }
  var index = EntryIndex(), calibrations = List<Calibration>()
  for id, system in @systems {
    for entry in system.entries { index.get_or_insert((id, entry.to), []).push(entry) }
  }

  for edit statement in unread { calibrations.push(@read_calibration(edit statement, index)) }
  calibrations
}

fn Reader.read_calibration(self, edit statement: Statement, index: EntryIndex) -> Calibration {
  date = statement.read_as("a real date, written YYYY-MM-DD", word => Date.parse(word))
  (system, entry) = @read_tested_entry(edit statement, index)
  var radians: [F64?; 3] = [none; 3], positions = StatedPositions(@mounts)
  while not statement.is_finished() {
    if positions.accept(edit statement, @mounts) { continue }
    turn = statement.read_as("roll, pitch, yaw or 'with'", Turn.from_name)
    some(:radians(angle)) = statement.accept_amount()
      else fail statement.mistake("a correction is an angle, as in '{turn.name} -0.3 deg'")
    statement.set_once(edit radians[Int(turn)], "the {turn.name}", angle)
  }

  if radians.all(angle => angle is none) { fail statement.lacks("roll 0.15 deg") }
  calibration = Calibration {
    line: statement.line,
    date,
    entry,
    conventions: @systems[system].conventions,
    arrangement: positions.arrangement(),
    corrections: [radians[0] else 0.0, radians[1] else 0.0, radians[2] else 0.0],
  }

  survey_rules.refuse_unstated_swing(@points, @mounts, calibration, positions)
  calibration
}

// Reads `SENSOR in SYSTEM`. Returns the system's number, and its entry to that sensor.
fn Reader.read_tested_entry(self, edit statement: Statement, index: EntryIndex) -> (Size, Entry) {
  sensor = @point_names.read(edit statement)
  name = @points[sensor].name
  if not @points[sensor].is_sensor { fail statement.mistake("{name} isn't a sensor") }
  if not statement.accept("in") { fail statement.expected("'in'") }
  system = @system_names.read(edit statement)
  entries = index.get((system, sensor)) else []
  [entry] = entries else fail statement.mistake(
    "a calibration needs exactly one entry to {name}, and {@systems[system].name} has {entries.size}"
  )
  if entry.axes == :own and entry.from == sensor {
    fail statement.mistake("the entry to {name} is in its own axes, so it can't show a correction")
  }

  (system, entry)
}
