// What the commands print for a person to read, in words that need no sign convention.
import decimal
import unicode
import ./calibration { Calibrated }
import ./conventions { Conventions, Directions, Senses }
import ./geometry { Direction, Offset, Pose, Sense }
import ./layout { Layout }
import ./pivots { Gap }
import ./routes { Disagreement, Pair }
import ./settings_file { Misfit, ReadBack }
import ./survey { Arrangement, Entry, Survey, at_rest, positions_in_words, reference }

const ship_conventions = Conventions {
  directions: Directions { x: :forward, y: :starboard, z: :down },
  length_places: 4,
  senses: Senses { roll: :port_up, pitch: :bow_up, yaw: :bow_starboard },
}

// One of an offset's lengths, to the millimeter.
pub fn length(offset: Offset, positive: Direction, negative: Direction) -> Text {
  millimeters = conventions.steps_in(offset.along(positive), 1_000_000)
  "{decimal.text(millimeters.abs(), 3)} m {(if millimeters < 0 { negative } else { positive }).name}"
}

// A pose as a survey would give it, leaving out angles that are zero.
fn pose_cells(pose: Pose) -> List<Text> {
  numbers = ship_conventions.numbers(pose)
  var cells = List<Text>()
  for direction in Direction.all {
    count = numbers.lengths[direction.axis]
    if (count >= 0) == direction.is_positive {
      // The padding lines the numbers up in a column that's aligned to the right.
      word = direction.name.pad_end(["forward", "starboard", "down"][direction.axis].size)
      cells.push("{decimal.text(count.abs(), ship_conventions.length_places)} m {word}")
    }
  }

  var angles = List<Text>()
  for sense in Sense.all {
    count = numbers.angles[Int(sense.turn)]
    if count != 0 and (count > 0) == sense.is_positive {
      angles.push("{decimal.text(count.abs(), ship_conventions.angle_places)} deg {sense.word}")
    }
  }

  cells + [angles.join(", ")]
}

fn format_poses(rows: [List<Text>]) -> Text {
  aligned = unicode.format_table(rows, [:left, :right, :right, :right])
  aligned.lines().map(line => "  {line.trim_end()}\n").join("")
}

fn heading(survey: Survey, arrangement: Arrangement) -> Text {
  "From {survey.points[reference].name}{positions_in_words(survey.mounts, arrangement)}:\n"
}

// Lists every point at rest, and then those that move in each other position.
pub fn places(survey: Survey, layout: Layout) -> Text {
  var rows = List<List<Text>>()
  for id, point in survey.points { rows.push([point.name] + pose_cells(layout.at_rest(id))) }
  var text = heading(survey, at_rest(survey.mounts)) + format_poses(rows)

  for mount_id, mount in survey.mounts {
    for position in 1..mount.positions.size {
      rows.clear()
      for id, point in survey.points {
        if point.mount != mount_id { continue }
        rows.push([point.name] + pose_cells(layout.pose_in(id, position)))
      }

      text.add("\nWith {mount.name} {mount.positions[position].name}:\n{format_poses(rows)}")
    }
  }

  text
}

// Says how far each calibration leaves its sensor from the surveyed tilt.
pub fn calibrations(survey: Survey, surveyed: Layout, calibrated: Calibrated) -> Text {
  if calibrated.applied.is_empty() { return "" }
  var text = "\nCalibrations:\n"
  for applied in calibrated.applied {
    name = survey.points[applied.sensor].name
    degrees = geometry.degrees_between(surveyed.at_rest(applied.sensor).tilt, applied.tilt)
    text.add("  {applied.date} {name}: {degrees.to_fixed(3)} deg from its survey\n")
  }

  text
}

pub fn disagreement(survey: Survey, found: Disagreement) -> Text {
  match found {
    :at_rest(pair) => pair_of_routes(survey, pair)
    :through_swing(gap) => gap_through_swing(survey, gap)
  }
}

fn pair_of_routes(survey: Survey, pair: Pair) -> Text {
  point = survey.points[(pair.second.last() else panic("the second route has a leg")).point].name
  millimeters = pair.first_end.at.distance(pair.second_end.at) / 1e6
  degrees = geometry.degrees_between(pair.first_end.tilt, pair.second_end.tilt)
  var text =
    "Two routes to {point} differ by {millimeters.to_fixed(2)} mm and {degrees.to_fixed(4)} deg:\n"
  for (stops, end) in [(pair.first, pair.first_end), (pair.second, pair.second_end)] {
    legs = stops.map(stop => " > {survey.points[stop.point].name} (line {stop.line})").join("")
    text.add("  {survey.points[reference].name}{legs}\n  {format_poses([[""] + pose_cells(end)])}")
  }

  text
}

fn gap_through_swing(survey: Survey, gap: Gap) -> Text {
  (point, moved) = (survey.points[gap.point], survey.points[gap.check.to])
  position = if point.mount is some(id) {
    "with {survey.mounts[id].name} {survey.mounts[id].positions[gap.position].name}"
  } else {
    "on the hull"
  }

  own = moved.measurement else panic("moving the reference moves no point further than itself")
  millimeters = gap.nanometers() / 1e6
  var text = "Two routes to {point.name} differ by {millimeters.to_fixed(2)} mm, {position}:\n"
  for (how, line, end) in [
    ("surveyed", own.line, gap.surveyed),
    ("checked", gap.check.measurement.line, gap.checked),
  ] {
    text.add("  by {moved.name} as {how} (line {line})\n  {format_poses([[""] + pose_cells(end)])}")
  }

  text
}

pub fn read_back(survey: Survey, calibrated: Calibrated, settings: ReadBack) -> Text {
  sensors = Set.of(calibrated.applied.map(applied => applied.sensor))
  var rows = List<List<Text>>()
  for row in settings.rows {
    rows.push([survey.points[row.entry.to].name] + pose_cells(row.pose))
    if not row.is_as_surveyed {
      how = if sensors.has(row.entry.to) { "calibrated to" } else { "surveyed at" }
      expected = calibrated.layout.pose(row.entry.to, settings.header.arrangement)
      rows.push(["  but {how}"] + pose_cells(expected))
    }
  }

  heading(survey, settings.header.arrangement) + format_poses(rows)
}

pub fn misfits(survey: Survey, system: Str, found: [Misfit]) -> Text {
  found
    .map(misfit => match misfit {
      :unknown_system => "The survey has no system named {system}.\n"
      :convention(line) => "System {system} has '{line}' in the survey.\n"
      :missing_entry(entry) =>
        "System {system} needs {entry_words(survey, entry)}, which the file lacks.\n"
      :extra_entry(entry) =>
        "System {system} has no entry for {entry_words(survey, entry)} in the survey.\n"
    })
    .join("")
}

fn entry_words(survey: Survey, entry: Entry) -> Text {
  "{survey.points[entry.to].name} from {survey.points[entry.from].name} {entry.axes.word}"
}
