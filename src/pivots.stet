// Follows a check of a pivot through the swings, which can magnify how far off it is. A half turn
// doubles that. Nothing here moves a point of the survey's own layout.
import ./geometry { Pose }
import ./layout { Layout }
import ./survey { Leg, Mount, Point, PointId, Tolerance }

// Where a point is by the surveyed pivot and by the one that `check` gives, in one position of the
// point's mount.
pub data Gap { check: Leg, point: PointId, position: Size, surveyed: Pose, checked: Pose }

pub fn Gap.nanometers(self) -> F64 { @surveyed.at.distance(@checked.at) }

pub fn is_pivot(mounts: [Mount], point: PointId) -> Bool {
  mounts.any(mount => mount.pivot == point)
}

// Returns none if moving the pivot to where its check ends leaves every point within tolerance.
pub fn widest_gap(layout: Layout, points: [Point], check: Leg, tolerance: Tolerance) -> Gap? {
  end = layout.arrival(layout.at_rest(check.measurement.from), check)
  moved = layout.with_moved(points, check.to, end.at)
  var widest: Gap? = none
  for point in 0..points.size {
    for position in 0..layout.position_count(point) {
      (surveyed, checked) = (layout.pose_in(point, position), moved.pose_in(point, position))
      nanometers = surveyed.at.distance(checked.at)
      if nanometers <= tolerance.most_nanometers() { continue }
      if widest is some(known) and nanometers <= known.nanometers() { continue }
      widest = Gap { check, point, position, surveyed, checked }
    }
  }

  widest
}
