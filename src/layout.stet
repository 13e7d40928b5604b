// Chains a survey's measurements together, to find each point's place from the reference, wherever
// the mounts are.
part proofs/layout

import graph
import ./geometry { Direction, Offset, Pose, Tilt }
import ./statements { Mistake }
import ./survey { Arrangement, Entry, Leg, Measurement, Mount, MountId, Point, PointId, Position }

type Place { at_rest: Pose, mount: MountId? }

// `order` has each point after those that it's found from.
pub type Layout { places: List<Place>, mounts: List<Mount>, order: List<u32> }

pub fn Layout.new(points: [Point], mounts: [Mount]) -> Layout {
  // Each point rides on the mount that the survey names, which moves as the survey says.
  claim if succeeds {
    identical(result.mounts, mounts)
      and result.places.size == points.size
      and every id, point in points { result.places[id].mount == point.mount }
  }

  // Each point is just where its own measurement puts it, so nothing is averaged in.
  claim if succeeds {
    every id in 0..points.size { result.is_placed(points, id) }
  }

  places = points.map(point => Place { at_rest: Pose {}, mount: point.mount })
  order = placing_order(points, mounts)
  var layout = Layout { places, mounts: copy mounts, order }
  for at, id in order {
    invariant identical(layout.mounts, mounts) and layout.places.size == points.size
    invariant every other, point in points { layout.places[other].mount == point.mount }
    invariant every other, point in points {
      if point.measurement is none { identical(layout.places[other].at_rest, Pose {}) }
    }

    invariant every done in 0..at { layout.is_placed(points, order[done]) }

    point = points[id]
    measurement = point.measurement else continue
    pose = layout.follow(layout.at_rest(measurement.from), measurement, id)
    if Direction.all.any(direction => pose.at.along(direction) > geometry.max_length) {
      message = "{point.name} is over 10 km from the reference"
      fail Mistake { line: measurement.line, message }
    }

    layout.places[id].at_rest = pose
  }

  layout
}

// Puts each point after those that it's found from: where its measurement starts, and the pivot of
// a mount that had swung either end of it.
fn placing_order(points: [Point], mounts: [Mount]) -> List<u32> {
  claim if succeeds {
    result.size == points.size
      and (every id in 0..points.size {
        any at in 0..result.size { result[at] == id }
      })
      and every at, id in result {
        id < points.size
          and (every earlier in 0..at { result[earlier] != id })
          and if points[id].measurement is some(measurement) {
            any earlier in 0..at { result[earlier] == measurement.from }
          }
      }
  }

  var edges = List<(Int, Int)>()
  for to, point in points {
    invariant every done in 0..to {
      if points[done].measurement is some(measurement) { edges.has((done, Int(measurement.from))) }
    }

    measurement = point.measurement else continue
    edges.push((to, measurement.from))
    edges.append(pivots_needed(point, measurement, points, mounts).map(pivot => (to, pivot)))
  }

  needs =
    graph.Graph.from_edges(points.size, edges) else panic("a survey only names its own points")
  order = needs.reverse_toposort() catch cycle {
    names = cycle.nodes.map(id => points[id].name).join(" needs ")
    first = points[cycle.nodes[0]]
    message = "{names} needs {first.name}, so none of them is tied to the reference"
    fail Mistake { line: first.measurement?.line, message }
  }

  proof has_no_repeats(order)
  order
}

// The pivots of the mounts that had swung either end of a point's measurement.
fn pivots_needed(
  point: Point,
  measurement: Measurement,
  points: [Point],
  mounts: [Mount],
) -> List<Int> {
  var pivots = List<Int>()
  for carrier in [point.mount, points[measurement.from].mount] {
    id = carrier else continue
    has_swung = mounts[id].positions[measurement.arrangement[id]].swing is not none
    if has_swung and mounts[id].pivot is some(pivot) { pivots.push(pivot) }
  }

  pivots
}

// Each swing can double how far a point is moved, so a long chain of pivots could overflow. A point
// that's 10,000 km out is beyond any tolerance already.
const max_moved_length = 1000 * geometry.max_length

// The layout if one point were at `place`, with the same tilt, and the others were worked out again
// from their own measurements. That stops at a point which lands past `max_moved_length`.
pub fn Layout.with_moved(self, points: [Point], moved: PointId, place: Offset) -> Layout {
  var layout = copy self
  layout.places[moved].at_rest.at = place
  for id in @order {
    if id == moved { continue }
    measurement = points[id].measurement else continue
    pose = layout.follow(layout.at_rest(measurement.from), measurement, id)
    layout.places[id].at_rest = pose
    if Direction.all.any(direction => pose.at.along(direction) > max_moved_length) { break }
  }

  layout
}

// Turns one point where it stands. What was measured from it stays as it was.
pub fn Layout.set_tilt(edit self, point: PointId, tilt: Tilt) { @places[point].at_rest.tilt = tilt }

pub fn Layout.at_rest(self, point: PointId) -> Pose { @places[point].at_rest }

pub fn Layout.pose(self, point: PointId, arrangement: Arrangement) -> Pose {
  @carried(@at_rest(point), point, arrangement)
}

// A point on the hull has just one position.
pub fn Layout.position_count(self, point: PointId) -> Size {
  @mounts[@places[point].mount else return 1].positions.size
}

// Where a point is with its own mount in that position.
pub fn Layout.pose_in(self, point: PointId, position: Size) -> Pose {
  mount = @places[point].mount else return @at_rest(point)
  @carried_to(@at_rest(point), mount, @mounts[mount].positions[position])
}

pub fn Layout.measure(self, entry: Entry, arrangement: Arrangement) -> Pose {
  // Where mounts only slide, an entry in the ship's axes gains the travel of the point that it's
  // to, and loses that of the point that it's from.
  claim if entry.axes == :ship
      and @slide(entry.from, arrangement) is some(from_travel)
      and @slide(entry.to, arrangement) is some(to_travel) {
    every direction: Direction {
      result.at.along(direction)
        == @at_rest(entry.to).at.along(direction)
          + to_travel.along(direction)
          - @at_rest(entry.from).at.along(direction)
          - from_travel.along(direction)
    }
  }

  // A swing turns both ends and the axes together. Working that out could tip a rounding.
  if entry.axes == :own and @places[entry.from].mount == @places[entry.to].mount {
    return @at_rest(entry.from).measure(@at_rest(entry.to), :own)
  }

  @pose(entry.from, arrangement).measure(@pose(entry.to, arrangement), entry.axes)
}

// Returns where a measurement puts `to` at rest, given where its own start is at rest.
pub fn Layout.follow(self, start: Pose, measurement: Measurement, to: PointId) -> Pose {
  moved_start = @carried(start, measurement.from, measurement.arrangement)
  @carried_back(
    moved_start.follow(measurement.pose(), measurement.axes),
    to,
    measurement.arrangement,
  )
}

// Returns where a route that has reached `start` ends after one more leg. What the leg doesn't give
// is as surveyed.
pub fn Layout.arrival(self, start: Pose, leg: Leg) -> Pose {
  var end = @follow(start, leg.measurement, leg.to)
  if not leg.gives_place() { end.at = @at_rest(leg.to).at }
  if not leg.gives_tilt() { end.tilt = @at_rest(leg.to).tilt }
  end
}

// Where a leg ends, if it starts from where the survey puts its first point.
pub fn Layout.end_of(self, leg: Leg) -> Pose { @arrival(@at_rest(leg.measurement.from), leg) }

pub fn Layout.has_swung(self, point: PointId, arrangement: Arrangement) -> Bool {
  mount = @places[point].mount else return false
  @mounts[mount].positions[arrangement[mount]].swing is not none
}

// Moves a pose from rest, as the mount that `point` is on moves it.
fn Layout.carried(self, pose: Pose, point: PointId, arrangement: Arrangement) -> Pose {
  mount = @places[point].mount else return pose
  @carried_to(pose, mount, @mounts[mount].positions[arrangement[mount]])
}

fn Layout.carried_to(self, pose: Pose, mount: MountId, position: Position) -> Pose {
  swung = if position.swing is some(swing) { pose.swung(@pivot(mount), swing) } else { pose }
  Pose { ..swung, at: swung.at.plus(position.travel) }
}

// Undoes `carried`.
fn Layout.carried_back(self, pose: Pose, point: PointId, arrangement: Arrangement) -> Pose {
  mount = @places[point].mount else return pose
  position = @mounts[mount].positions[arrangement[mount]]
  raised = Pose { ..pose, at: pose.at.minus(position.travel) }
  if position.swing is some(swing) { raised.swung(@pivot(mount), swing.inverse()) } else { raised }
}

fn Layout.pivot(self, mount: MountId) -> Offset {
  @at_rest(@mounts[mount].pivot else panic("a mount that swings has a pivot")).at
}

// The terms that the claims above, and calibration's, are written in. None of them is ever run.

// The reference is at zero, and a measurement in the ship's axes spans exactly its two ends, with
// the mounts where they were at the time. This says nothing of one that a tilt or a swing turns.
spec fn Layout.is_placed(self, points: [Point], id: PointId) -> Bool {
  measurement = points[id].measurement else return identical(@places[id].at_rest, Pose {})
  if measurement.axes == :own { return true }
  from_travel = @slide(measurement.from, measurement.arrangement) else return true
  to_travel = @slide(id, measurement.arrangement) else return true
  from = @places.get(measurement.from)?.at_rest.at else return false
  to = @places[id].at_rest.at
  offset = measurement.offset else Offset {}
  to.forward + to_travel.forward == from.forward + from_travel.forward + offset.forward
    and to.starboard + to_travel.starboard
      == from.starboard + from_travel.starboard + offset.starboard
    and to.down + to_travel.down == from.down + from_travel.down + offset.down
}

// How far a point has traveled from rest, or none if it has swung.
spec fn Layout.slide(self, point: PointId, arrangement: Arrangement) -> Offset? {
  mount = @places.get(point)?.mount else return Offset {}
  position = try (try @mounts.get(mount)).positions.get(try arrangement.get(mount))
  if position.swing is none { position.travel } else { none }
}

// Whether another layout has the same mounts, and the same points in the same places on them.
pub spec fn Layout.has_places_of(self, other: Layout) -> Bool {
  identical(@mounts, other.mounts)
    and @places.size == other.places.size
    and every id, place in @places {
      place.mount == other.places[id].mount and place.at_rest.at == other.places[id].at_rest.at
    }
}

pub spec fn Layout.has_tilt_of(self, other: Layout, point: PointId) -> Bool {
  identical(@places.get(point)?.at_rest.tilt, other.places.get(point)?.at_rest.tilt)
}
