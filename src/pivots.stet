// Follows a check of a pivot, or of a point that one is measured from, through the swings. They can
// magnify how far off it is, and a half turn doubles that. Nothing here moves a point of the
// survey's own layout.
import ./geometry { Pose }
import ./layout { Layout }
import ./survey { Leg, Mount, Point, PointId, Tolerance }

// Where a point is by the survey and by `check`, in one position of the point's mount.
pub data Gap { check: Leg, point: PointId, position: Size, surveyed: Pose, checked: Pose }

pub fn Gap.nanometers(self) -> F64 { @surveyed.at.distance(@checked.at) }

// The pivots, and the points that they're measured from, directly or through others.
pub fn leading_to_pivots(points: [Point], mounts: [Mount]) -> Set<PointId> {
  claim every mount in mounts {
    if mount.pivot is some(pivot) { result.has(pivot) }
  }

  claim every id, point in points {
    if result.has(id) and point.measurement is some(measurement) { result.has(measurement.from) }
  }

  var found = Set<PointId>()
  for at, mount in mounts {
    invariant every done in mounts[..at] {
      if done.pivot is some(pivot) { found.has(pivot) }
    }

    var next = mount.pivot
    while next is some(id) and not found.has(id) {
      invariant if mount.pivot is some(pivot) { found.has(pivot) or next == pivot }
      invariant every other, point in points {
        if found.has(other) and point.measurement is some(measurement) {
          found.has(measurement.from) or next == measurement.from
        }
      }

      found.add(id)
      next = points[id].measurement?.from
    }
  }

  found
}

// The layout with a point at the place where its check ends.
fn as_checked(layout: Layout, points: [Point], check: Leg) -> Layout {
  layout.with_moved(points, check.to, layout.end_of(check).at)
}

// Returns none if a check leaves every point within tolerance.
pub fn widest_gap(layout: Layout, points: [Point], check: Leg, tolerance: Tolerance) -> Gap? {
  // No point or position is passed over.
  claim if result is none {
    every point in 0..points.size {
      every position in 0..layout.position_count(point) {
        layout.pose_in(point, position).at
            .distance(as_checked(layout, points, check).pose_in(point, position).at)
          <= tolerance.most_nanometers()
      }
    }
  }

  // Nothing within tolerance is reported.
  claim if result is some(gap) { not (gap.nanometers() <= tolerance.most_nanometers()) }

  moved = as_checked(layout, points, check)
  var widest: Gap? = none
  for point in 0..points.size {
    invariant if widest is none {
      every done in 0..point {
        every position in 0..layout.position_count(done) {
          layout.pose_in(done, position).at.distance(moved.pose_in(done, position).at)
            <= tolerance.most_nanometers()
        }
      }
    }

    for position in 0..layout.position_count(point) {
      invariant if widest is none {
        every done in 0..position {
          layout.pose_in(point, done).at.distance(moved.pose_in(point, done).at)
            <= tolerance.most_nanometers()
        }
      }

      (surveyed, checked) = (layout.pose_in(point, position), moved.pose_in(point, position))
      nanometers = surveyed.at.distance(checked.at)
      if nanometers <= tolerance.most_nanometers() { continue }
      if widest is some(known) and nanometers <= known.nanometers() { continue }
      widest = Gap { check, point, position, surveyed, checked }
    }
  }

  widest
}
