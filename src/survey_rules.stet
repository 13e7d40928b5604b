// The rules between a survey's statements. Statements come in any order, so survey_file applies
// each rule once it has read all that the rule is about.
import time { Date }
import ./stated_positions { StatedPositions }
import ./statements { Mistake }
import ./survey { Calibration, Leg, Mount, Point, PointId, Tolerance, no_mount }

// Something that's measured from a point, and leaves a choice to its default. Whether it may do so
// depends on what other statements say of that point.
pub data Omission { from: PointId, line: Int, choice: Choice }

pub type Choice =
  // Whose axes a point or a check is in.
  | measurement_axes
  // Whose axes a system's origin or entry is in.
  | origin_axes
  // What a point is on. This holds what its `with` said.
  | carrier(StatedPositions)

pub fn refuse_checks_without_tolerance(checks: [Leg], tolerance: Tolerance?) {
  if tolerance is none and checks.first() is some(check) {
    message = "a check needs a line such as 'tolerance 5 mm, 0.05 deg'"
    fail Mistake { line: check.measurement.line, message }
  }
}

// A forgotten `on` would leave a sensor behind when its mount is lowered. So the hull is only the
// default for a point that isn't measured from a mount or a pivot, and doesn't say where a mount
// was.
pub fn refuse_unstated_carriers(points: [Point], mounts: [Mount], omissions: [Omission]) {
  for omission in omissions {
    :carrier(positions) = omission.choice else continue
    from = points[omission.from]
    var reasons = List<Text>(), choices = List<Text>()
    for id, mount in mounts {
      if from.mount == id {
        reasons.push("{from.name} is on {mount.name}")
      } else if positions.get(id) is some(position) {
        reasons.push("this was measured with {mount.name} {mount.positions[position].name}")
      } else if mount.pivot == omission.from {
        reasons.push("{from.name} is the pivot of {mount.name}")
      } else {
        continue
      }

      choices.push("'on {mount.name}'")
    }

    if choices.is_empty() { continue }
    message =
      "{reasons.join(" and ")}, so say whether this is {choices.join(", ")} or 'on {no_mount}'"
    fail Mistake { line: omission.line, message }
  }
}

pub fn refuse_empty_or_stacked_mounts(points: [Point], mounts: [Mount]) {
  for id, mount in mounts {
    if not points.any(point => point.mount == id) {
      fail Mistake { line: mount.line, message: "no point or sensor is 'on {mount.name}'" }
    }

    if mount.pivot is some(pivot) and points[pivot].mount is some(other) and other != id {
      fail Mistake { line: mount.line, message: "a pivot can't be on another mount" }
    }
  }
}

// Half a degree of tilt is 26 cm at the top of a 30 m mast, so the axes are never guessed.
pub fn refuse_unstated_axes(points: [Point], mounts: [Mount], omissions: [Omission]) {
  refuse_axes_in_doubt(points, omissions, "may be tilted", omission => {
    omission.choice is :measurement_axes | :origin_axes
      and may_be_tilted(points[omission.from], mounts)
  })
}

fn may_be_tilted(point: Point, mounts: [Mount]) -> Bool {
  if point.mount is some(mount) and mounts[mount].pivot is not none { return true }
  point.measurement is some(measurement)
    and (measurement.tilt is not none or measurement.axes == :own)
}

// A calibration tilts even a sensor that was surveyed as level. Measurements and checks were taken
// on the housing, so only a system's origins and entries are in doubt.
pub fn refuse_unstated_calibrated_axes(
  points: [Point],
  calibrations: [Calibration],
  omissions: [Omission],
) {
  sensors = Set.of(calibrations.map(calibration => calibration.entry.to))
  refuse_axes_in_doubt(points, omissions, "may be tilted by a calibration", omission => {
    omission.choice is :origin_axes and sensors.has(omission.from)
  })
}

fn refuse_axes_in_doubt(
  points: [Point],
  omissions: [Omission],
  reason: Str,
  is_in_doubt: fn(Omission) -> Bool,
) {
  omission = omissions.first_where(is_in_doubt) else return
  name = points[omission.from].name
  message = "{name} {reason}, so say whether this is in ship-axes or own-axes"
  fail Mistake { line: omission.line, message }
}

// A swing changes what each of a calibration's angles means, so the position is never guessed.
pub fn refuse_unstated_swing(
  points: [Point],
  mounts: [Mount],
  calibration: Calibration,
  positions: StatedPositions,
) {
  for end in [calibration.entry.to, calibration.entry.from] {
    id = points[end].mount else continue
    if mounts[id].swings() and positions.get(id) is none {
      mount = mounts[id].name
      message = "{points[end].name} swings on {mount}, so say 'with {mount} POSITION'"
      fail Mistake { line: calibration.line, message }
    }
  }
}

// Two calibrations may share a date only if it can't matter which comes first.
pub fn refuse_clashing_dates(points: [Point], calibrations: [Calibration]) {
  var lines = Map<(Date, PointId), Int>()
  for calibration in calibrations {
    Calibration { line, date, entry, .. } = calibration
    if lines.get((date, entry.to)) is some(other) {
      message = "{points[entry.to].name} is already calibrated on {date}, on line {other}"
      fail Mistake { line, message }
    }

    lines[(date, entry.to)] = line
  }

  for calibration in calibrations {
    Calibration { line, date, entry, .. } = calibration
    if entry.axes == :own and lines.get((date, entry.from)) is some(other) {
      name = points[entry.from].name
      message = "this entry is in {name}'s own axes, which line {other} also calibrates on {date}"
      fail Mistake { line, message }
    }
  }
}
