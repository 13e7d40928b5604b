// One system's settings for one arrangement of the mounts: a CSV file below a few comments, which
// say how to read it.
part proofs/settings_file

import decimal
import ./calibration { Applied, Calibrated }
import ./conventions { Conventions, Numbers }
import ./conventions_text { Draft }
import ./geometry { Axes, Pose }
import ./layout { Layout }
import ./stated_positions { StatedPositions }
import ./statements { Mistake, Statement }
import ./survey { Arrangement, Entry, PointId, Survey, System }

const column_names = "entry,from,axes,x,y,z,roll,pitch,yaw"

pub fn write(
  survey: Survey,
  calibrated: Calibrated,
  system: System,
  arrangement: Arrangement,
) -> Text {
  var text = "# ship {survey.ship}\n# system {system.name}\n"
  for applied in included(calibrated.applied, system.entries) {
    text.add("# calibrated {applied.date} {survey.points[applied.sensor].name}\n")
  }

  for id, mount in survey.mounts {
    text.add("# with {mount.name} {mount.positions[arrangement[id]].name}\n")
  }

  for line in conventions_text.lines(system.conventions) { text.add("# {line}\n") }
  text.add("{column_names}\n")
  for entry in system.entries {
    text.add(row(survey, calibrated.layout, system, entry, arrangement))
  }

  text
}

// The calibrations that these entries already include, which nobody should apply to them again.
fn included(applied: [Applied], entries: [Entry]) -> List<Applied> {
  if applied.is_empty() { return [] }
  var sensors = Set<PointId>()
  for entry in entries {
    sensors.add(entry.to)
    if entry.axes == :own { sensors.add(entry.from) }
  }

  applied.filter(one => sensors.has(one.sensor))
}

// No cell needs quotes, since names are plain.
fn row(
  survey: Survey,
  layout: Layout,
  system: System,
  entry: Entry,
  arrangement: Arrangement,
) -> Text {
  numbers = system.conventions.numbers(layout.measure(entry, arrangement))
  var text = "{survey.points[entry.to].name},{survey.points[entry.from].name},{entry.axes.word}"
  for length in numbers.lengths {
    text.add(",{decimal.text(length, system.conventions.length_places)}")
  }

  for angle in numbers.angles {
    text.add(",{decimal.text(angle, system.conventions.angle_places)}")
  }

  text + "\n"
}

// A settings file that has been converted back, by the conventions at its top.
pub data ReadBack { header: Header, rows: List<Row> }

// What the comments at the top of a file say.
pub data Header {
  // A file that was typed by hand may name no system.
  system: Text?,
  conventions: Conventions,
  arrangement: Arrangement,
}

// Where one row puts its point, from the reference, and whether the survey puts it there too,
// with its calibrations.
pub data Row { entry: Entry, pose: Pose, is_as_surveyed: Bool }

pub fn read_back(survey: Survey, calibrated: Calibrated, text: Str) -> ReadBack {
  layout = calibrated.layout
  lines = text.trim_prefix("\u{feff}").lines()
  columns_at = lines.find_where(line => not line.starts_with("#")) else lines.size
  if lines.get(columns_at) != column_names {
    fail Mistake { line: columns_at + 1, message: "expected the line '{column_names}'" }
  }

  header = read_header(survey, lines[..columns_at])
  Header { conventions, arrangement, .. } = header
  var ids = Map<Text, PointId>(), rows = List<Row>()
  for id, point in survey.points { ids[point.name] = id }
  for at in columns_at + 1..lines.size {
    if lines[at].is_blank() { continue }
    (entry, numbers) = read_row(ids, conventions, lines[at], at + 1)
    measured = conventions.pose(numbers)
    rows.push(Row {
      entry,
      pose: layout.pose(entry.from, arrangement).follow(measured, entry.axes),
      is_as_surveyed: conventions.is_rounding_of(numbers, layout.measure(entry, arrangement)),
    })
  }

  if rows.is_empty() { fail Mistake { line: none, message: "it has no entries" } }
  ReadBack { header, rows }
}

// A way in which a file isn't the one that its system needs, wherever its rows lead.
pub type Misfit =
  | unknown_system
  // The line that the survey has, and the file doesn't.
  | convention(Text)
  | missing_entry(Entry)
  | extra_entry(Entry)

pub fn ReadBack.misfits(self, survey: Survey) -> List<Misfit> {
  name = @header.system else return []
  system = survey.systems.first_where(known => known.name == name) else return [:unknown_system]
  var misfits = List<Misfit>()
  stated = conventions_text.lines(@header.conventions)
  for line in conventions_text.lines(system.conventions) {
    if not stated.has(line) { misfits.push(:convention(line)) }
  }

  needed = Set.of(system.entries)
  found = Set.of(@rows.map(row => row.entry))
  for entry in needed.difference(found) { misfits.push(:missing_entry(entry)) }
  for entry in found.difference(needed) { misfits.push(:extra_entry(entry)) }
  misfits
}

// The conventions and positions are in a survey's words, and may be spread over any of the lines.
fn read_header(survey: Survey, comments: [Str]) -> Header {
  var system: Text? = none, statement = Statement("file", line: 1)
  for at, comment in comments {
    if comment.strip_prefix("# system ") is some(name) {
      if system is none { system = Text(name.trim()) }
    } else if not (comment.starts_with("# ship ") or comment.starts_with("# calibrated ")) {
      statement.add_line(comment.trim_prefix("#"), at + 1)
    }
  }

  var draft = Draft {}, positions = StatedPositions(survey.mounts)
  while not statement.is_finished() {
    if draft.accept(edit statement) or positions.accept(edit statement, survey.mounts) { continue }
    fail statement.expected("a convention or 'with'")
  }

  for id, mount in survey.mounts {
    if positions.get(id) is none {
      fail statement.lacks("with {mount.name} {mount.positions[0].name}")
    }
  }

  Header { system, conventions: draft.finish(statement), arrangement: positions.arrangement() }
}

// A mount can take a point several times `max_length` from another, but nowhere near this.
const max_entry_length = 100 * geometry.max_length

fn read_row(
  ids: Map<Text, PointId>,
  conventions: Conventions,
  text: Str,
  line: Int,
) -> (Entry, Numbers) {
  cells = text.split(',').list()
  if cells.size != 9 {
    fail Mistake { line, message: "expected 9 cells, but found {cells.size}" }
  }

  entry = Entry {
    to: read_point(ids, cells[0], line),
    from: read_point(ids, cells[1], line),
    axes: Axes.from_word(cells[2])
      else fail Mistake { line, message: "expected ship-axes or own-axes" },
  }

  max_length = max_entry_length / conventions.length_step()
  max_angle = geometry.nearest(conventions.steps_per_turn())
  var numbers = Numbers { lengths: [0; 3], angles: [0; 3] }
  for at in 0..3 {
    numbers.lengths[at] = read_number(cells[3 + at], conventions.length_places, max_length, line)
    numbers.angles[at] = read_number(cells[6 + at], conventions.angle_places, max_angle, line)
  }

  (entry, numbers)
}

fn read_point(ids: Map<Text, PointId>, name: Str, line: Int) -> PointId {
  ids.get(name) else fail Mistake { line, message: "the survey has no point named {name}" }
}

fn read_number(cell: Str, places: Int, limit: Int, line: Int) -> Int {
  count = decimal.read(cell, places) else fail Mistake {
    line,
    message: "expected a number with {places} places, but found '{cell}'",
  }

  if not -limit <= count <= limit { fail Mistake { line, message: "{cell} is too large" } }
  count
}
