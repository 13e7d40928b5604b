// What a calibration does to the plain model's ship, from the words of the system that was tested.
import ./model { Frame, SettingsFile, Ship, dot, lowered, turned }

// `file` is what that system had before, and `folder` says where the mounts were. `degrees` are the
// corrections to roll, pitch and yaw. Returns none if the middle turn is too steep.
pub fn calibrated(
  ship: Ship,
  file: SettingsFile,
  folder: Str,
  sensor: Int,
  degrees: [F64; 3],
) -> Ship? {
  cells = file.rows()[sensor].split(',').list()
  origin = cells[1].trim_prefix("p").to_int() else panic("it's one of the model's sensors")
  start = if cells[2] == "own-axes" { ship.frame(origin, folder) } else { Frame {} }
  order = file.comment("order").map(turn => {
    ["roll", "pitch", "yaw"].find(turn) else panic("it isn't a turn")
  })

  var frame = ship.frame(sensor, folder)
  radians = turns_between(start, frame, order)
  frame.axes = start.axes
  for at, axis in order {
    (right_handed, positive) = (right_handed_senses[axis], file.comment("positive")[axis])
    correction = if positive == right_handed { degrees[axis] } else { -degrees[axis] }
    corrected = radians[at] + correction.to_radians()
    if at == 1 and (is_steep(radians[at]) or is_steep(corrected)) { return none }
    frame.axes = turned(frame.axes, right_handed, corrected)
  }

  var after = copy ship
  by = if ship.is_lowered(sensor, folder) { -1.0 } else { 0.0 }
  after.resting[sensor].axes = lowered(frame, ship.carriers[sensor], by).axes
  after
}

const right_handed_senses: [Str; 3] = ["port-up", "bow-up", "bow-starboard"]

fn is_steep(radians: F64) -> Bool { radians.cos() < 89.000_000_001.to_radians().cos() }

// The right-handed turns about three axes, in that order, that take one frame's axes to the
// other's.
fn turns_between(start: Frame, end: Frame, order: [Int]) -> [F64; 3] {
  [first, second, third] = order else panic("there are three turns")
  sign = if second == (first + 1) % 3 { 1.0 } else { -1.0 }
  last_axis = start.axes.map(axis => dot(axis, end.axes[third]))
  first_axis = end.axes.map(axis => dot(axis, start.axes[first]))
  [
    (-sign * last_axis[second]).atan2(last_axis[third]),
    (sign * last_axis[first]).atan2(last_axis[second].hypot(last_axis[third])),
    (-sign * first_axis[second]).atan2(first_axis[first]),
  ]
}
