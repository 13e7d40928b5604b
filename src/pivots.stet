// Follows a check of a pivot through the swings, which can magnify how far off it is. A half turn
// doubles that. Nothing here moves a point of the survey's own layout.
import ./geometry { Pose }
import ./layout { Layout }
import ./survey { Leg, Mount, Point, PointId, Tolerance }

// Where a point is by the surveyed pivot and by the one that `check` gives, in one position of the
// point's mount.
pub data Gap { check: Leg, point: PointId, position: Size, surveyed: Pose, checked: Pose }

pub fn Gap.nanometers(self) -> F64 { @surveyed.at.distance(@checked.at) }

pub fn is_pivot(mounts: [Mount], point: PointId) -> Bool {
  mounts.any(mount => mount.pivot == point)
}

// The layout with a pivot at the place where its check ends.
fn as_checked(layout: Layout, points: [Point], check: Leg) -> Layout {
  end = layout.arrival(layout.at_rest(check.measurement.from), check)
  layout.with_moved(points, check.to, end.at)
}

// Returns none if a check of a pivot leaves every point within tolerance.
pub fn widest_gap(layout: Layout, points: [Point], check: Leg, tolerance: Tolerance) -> Gap? {
  // No point or position is passed over.
  claim if result is none {
    every point in 0..points.size {
      every position in 0..layout.position_count(point) {
        layout.pose_in(point, position).at
            .distance(as_checked(layout, points, check).pose_in(point, position).at)
          <= tolerance.most_nanometers()
      }
    }
  }

  // Nothing within tolerance is reported.
  claim if result is some(gap) { not (gap.nanometers() <= tolerance.most_nanometers()) }

  moved = as_checked(layout, points, check)
  var widest: Gap? = none
  for point in 0..points.size {
    invariant if widest is none {
      every done in 0..point {
        every position in 0..layout.position_count(done) {
          layout.pose_in(done, position).at.distance(moved.pose_in(done, position).at)
            <= tolerance.most_nanometers()
        }
      }
    }

    for position in 0..layout.position_count(point) {
      invariant if widest is none {
        every done in 0..position {
          layout.pose_in(point, done).at.distance(moved.pose_in(point, done).at)
            <= tolerance.most_nanometers()
        }
      }

      (surveyed, checked) = (layout.pose_in(point, position), moved.pose_in(point, position))
      nanometers = surveyed.at.distance(checked.at)
      if nanometers <= tolerance.most_nanometers() { continue }
      if widest is some(known) and nanometers <= known.nanometers() { continue }
      widest = Gap { check, point, position, surveyed, checked }
    }
  }

  widest
}
