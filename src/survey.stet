// What a survey says, once its names have been looked up. survey_file reads one from text.
import ./geometry { Axes, Offset, Pose, Tilt }

pub type PointId = Size

// The reference is the first point, and the only one that has no measurement.
pub const reference: PointId = 0

pub data Survey { ship: Text, points: List<Point> }

pub data Point { name: Text, is_sensor: Bool = false, measurement: Measurement? = none }

pub data Measurement { line: Int, from: PointId, axes: Axes, offset: Offset?, tilt: Tilt? }

// With no lengths a point is where it's measured from, and with no angles it's square with the
// axes that it's measured in.
pub fn Measurement.pose(self) -> Pose {
  Pose { at: @offset else Offset {}, tilt: @tilt else geometry.level() }
}
