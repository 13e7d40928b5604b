// What a survey says, once its names have been looked up. survey_file reads one from text.
import time { Date }
import ./conventions { Conventions }
import ./geometry { Axes, Offset, Pose, Tilt }

pub type PointId = Size
pub type MountId = Size

// The reference is the first point, and the only one that has no measurement.
pub const reference: PointId = 0

// `on hull` says that a point is on no mount.
pub const no_mount = "hull"

pub data Survey {
  ship: Text,
  hull: Hull?,
  points: List<Point>,
  mounts: List<Mount>,
  systems: List<System>,
  // Second routes to points, which are compared with the first but never place anything.
  checks: List<Leg>,
  tolerance: Tolerance?,
  // By date, and then in the file's order.
  calibrations: List<Calibration>,
}

// Opposite corners of a box around the hull, which is only for the drawings.
pub data Hull { least: Offset, most: Offset }

pub data Point {
  name: Text,
  is_sensor: Bool = false,
  // What the point rides on, which needn't be what it's measured from. None is the hull.
  mount: MountId? = none,
  measurement: Measurement? = none,
}

// The other positions are measured from the first, in which the mount is said to be at rest.
pub data Mount { name: Text, line: Int, pivot: PointId?, positions: List<Position> }

pub fn Mount.swings(self) -> Bool { @positions.any(position => position.swing is not none) }

// A mount swings about its pivot, and then travels. Both are in the ship's axes.
pub data Position { name: Text, travel: Offset, swing: Tilt? }

// Which position each mount is in.
pub type Arrangement = List<Size>

pub fn at_rest(mounts: [Mount]) -> Arrangement { List.filled(mounts.size, Size(0)) }

// As in ", with keel lowered, with pole stowed".
pub fn positions_in_words(mounts: [Mount], arrangement: Arrangement) -> Text {
  var words = ""
  for id, mount in mounts {
    words.add(", with {mount.name} {mount.positions[arrangement[id]].name}")
  }

  words
}

pub data Measurement {
  line: Int,
  from: PointId,
  axes: Axes,
  offset: Offset?,
  tilt: Tilt?,
  // Where the mounts were while it was taken.
  arrangement: Arrangement,
}

// With no lengths a point is where it's measured from, and with no angles it's square with the
// axes that it's measured in.
pub fn Measurement.pose(self) -> Pose {
  Pose { at: @offset else Offset {}, tilt: @tilt else geometry.level() }
}

pub data System { name: Text, conventions: Conventions, entries: List<Entry> }

// One line of a system's settings.
pub data Entry { from: PointId, to: PointId, axes: Axes }

// What a patch test found, for the sensor that `entry` is to.
pub data Calibration {
  line: Int,
  date: Date,
  // The entry and the conventions of the system that was tested.
  entry: Entry,
  conventions: Conventions,
  // Where the mounts were during the test.
  arrangement: Arrangement,
  // The radians to add to that entry's roll, pitch and yaw.
  corrections: [F64; 3],
}

// A measurement, and the point that it ends at.
pub data Leg { to: PointId, measurement: Measurement, is_check: Bool }

// A check with no lengths says nothing about the place, and one with no angles nothing about the
// tilt.
pub fn Leg.gives_place(self) -> Bool { not @is_check or @measurement.offset is not none }
pub fn Leg.gives_tilt(self) -> Bool { not @is_check or @measurement.tilt is not none }

// How far apart two routes to a point may end, in nanometers and in degrees.
pub data Tolerance { length: Int, degrees: F64 }

// A difference that equals the tolerance passes, however floating point rounds it.
pub fn Tolerance.most_nanometers(self) -> F64 { F64(@length) + geometry.negligible_length }
pub fn Tolerance.most_degrees(self) -> F64 { @degrees + geometry.negligible_degrees }
