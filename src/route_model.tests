// Generates small surveys with many checks, and walks every route through them, one at a time. It
// shares with the program only how one measurement is followed, which model.tests checks.
import random { Rng }
import ./geometry { Axes, Offset, Order, Pose }
import ./helpers { loaded }
import ./layout { Layout }
import ./model { Carrier, Shot }
import ./survey { Arrangement, Entry, Leg, Measurement, PointId, Survey, Tolerance }

// How often a drawn survey has each feature, and the most that its checks are off by.
pub table Style | own_axes: F64 | lowered: F64 | backward: F64 | exact: F64 | degrees: F64 {
  plain         | 0.0           | 0.0          | 0.0           | 0.1        | 0.02
  looped        | 0.0           | 0.0          | 0.5           | 0.1        | 0.02
  mostly_exact  | 0.0           | 0.0          | 0.5           | 0.7        | 0.02
  turned        | 0.9           | 0.0          | 0.2           | 0.1        | 0.02
  swung         | 0.4           | 0.5          | 0.2           | 0.1        | 0.02
  crooked       | 0.9           | 0.1          | 0.2           | 0.1        | 15.0
  wild          | 0.9           | 0.1          | 0.2           | 0.1        | 120.0
}

fn within(edit rng: Rng, limit: F64) -> F64 { (2.0 * rng.float() - 1.0) * limit }

pub fn drawn(style: Style, seed: Int) -> (Survey, Layout) {
  var rng = random.new(seed), shots = List<Shot>()
  for at in 0..3 {
    shots.push(Shot {
      from: u8(rng.below(at + 2)),
      is_own: rng.chance(style.own_axes),
      millimeters: [i16(rng.between(-9000, 9000)), i16(rng.between(-900, 900)), 500],
      degrees: [i8(rng.between(-90, 90)), i8(rng.between(-90, 90)), 20],
      on: Carrier.all[rng.below(3)],
      is_lowered: rng.chance(style.lowered),
    })
  }

  (survey, layout) = loaded(model.build(shots).text)
  var checks = List<Leg>()
  for line in 100..100 + rng.between(1, 10) {
    later = rng.between(1, survey.points.size - 1)
    earlier = rng.below(later)
    (from, to) = if rng.chance(style.backward) { (later, earlier) } else { (earlier, later) }
    axes = if rng.chance(style.own_axes) { Axes.own } else { Axes.ship }
    arrangement: Arrangement = if rng.chance(style.lowered) { [1, 1] } else { [0, 0] }
    exact = layout.measure(Entry { from, to, axes }, arrangement)
    pose = if rng.chance(style.exact) { exact } else { disturbed(exact, style, edit rng) }
    left_out = rng.below(6)
    offset = if left_out == 0 { none } else { pose.at }
    tilt = if left_out == 1 { none } else { pose.tilt }
    measurement = Measurement { line, from, axes, offset, tilt, arrangement }
    checks.push(Leg { to, measurement, is_check: true })
  }

  (Survey { ..survey, checks }, layout)
}

fn disturbed(pose: Pose, style: Style, edit rng: Rng) -> Pose {
  var shift = [0; 3], radians = [0.0; 3]
  for at in 0..3 {
    shift[at] = geometry.nearest(within(edit rng, 2e6))
    radians[at] = within(edit rng, style.degrees).to_radians()
  }

  Pose {
    at: pose.at.plus(Offset { forward: shift[0], starboard: shift[1], down: shift[2] }),
    tilt: pose.tilt.times(Order.yaw_pitch_roll.tilt(radians)),
  }
}

pub fn legs_of(survey: Survey) -> List<Leg> {
  var legs = copy survey.checks
  for to, point in survey.points {
    legs.push(Leg { to, measurement: point.measurement else continue, is_check: false })
  }

  legs
}

fn walk(layout: Layout, legs: [Leg], passed: [PointId], here: Pose, edit ends: [List<Pose>]) {
  for leg in legs {
    if leg.measurement.from != passed.last() { continue }
    followed = layout.follow(here, leg.measurement, leg.to)
    surveyed = layout.at_rest(leg.to)
    end = Pose {
      at: if leg.is_check and leg.measurement.offset is none { surveyed.at } else { followed.at },
      tilt: if leg.is_check and leg.measurement.tilt is none {
        surveyed.tilt
      } else {
        followed.tilt
      },
    }

    ends[leg.to].push(end)
    if not passed.has(leg.to) { walk(layout, legs, passed + [leg.to], end, edit ends) }
  }
}

// The least tolerance within which all the routes to each point agree.
pub fn least_tolerance(survey: Survey, layout: Layout) -> Tolerance {
  var ends = List.filled(survey.points.size, List<Pose>())
  ends[0].push(Pose {})
  walk(layout, legs_of(survey), [0], Pose {}, edit ends)

  var nanometers = 0.0, degrees = 0.0
  for poses in ends {
    for at, first in poses {
      for second in poses[..at] {
        nanometers = max(nanometers, first.at.minus(second.at).vector().length())
        degrees = max(degrees, geometry.degrees_between(first.tilt, second.tilt))
      }
    }
  }

  Tolerance { length: geometry.nearest(nanometers.ceil()), degrees }
}

// The least tolerance at which a drawn survey passes. Its one pivot is measured from the reference,
// so to move that to where a check ends is to write that place in its statement.
pub fn least_passing_tolerance(survey: Survey, layout: Layout) -> Tolerance {
  var least = least_tolerance(survey, layout)
  for check in survey.checks {
    if check.to != survey.mounts[1].pivot or check.measurement.offset is none { continue }
    end = layout.follow(layout.at_rest(check.measurement.from), check.measurement, check.to)
    var points = copy survey.points
    edit statement = points[check.to].measurement else panic("the pivot is measured")
    statement.offset = end.at
    moved = Layout(points, survey.mounts)
    for point in 0..points.size {
      for position in 0..2 {
        arrangement: Arrangement = [position, position]
        apart = moved.pose(point, arrangement).at.minus(layout.pose(point, arrangement).at)
        least.length = max(least.length, geometry.nearest(apart.vector().length().ceil()))
      }
    }
  }

  least
}

// Tolerances that are just too tight, one in its length and one in its angle.
pub fn just_under(least: Tolerance) -> List<Tolerance> {
  tighter = [
    Tolerance { length: least.length - 102, degrees: 360.0 },
    Tolerance { length: geometry.max_length, degrees: least.degrees - 2e-9 },
  ]
  tighter.filter(tolerance => tolerance.length >= 0 and tolerance.degrees >= 0.0)
}
