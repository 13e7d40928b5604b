// Generates small surveys with two swinging mounts and one check, and works out what that check
// would move. It uses the matrices of model.tests, and nothing of the program's.
import random { Rng }
import ./helpers { map_three }
import ./model { Frame, Triple, along, distance, moved, turned }

data Position { pitch: Int = 0, yaw: Int = 0, travel: Triple = [0.0; 3] }
data Mount { pivot: Int, positions: List<Position> }

// `positions` says where the two mounts were while it was measured.
data Point {
  on: Int? = none,
  from: Int = 0,
  is_own: Bool = false,
  offset: Triple = [0.0; 3],
  yaw: Int = 0,
  positions: [Int; 2] = [0, 0],
}

// The first point is the reference. The check puts the point `checked` off by `error`, at rest.
pub data Rig { mounts: List<Mount>, points: List<Point>, checked: Int, error: Triple, check: Point }

fn drawn_triple(edit rng: Rng, meters: F64) -> Triple {
  var triple = [0.0; 3]
  for edit length in triple { length = F64(rng.between(-1000, 1000)) * meters / 1000.0 }
  triple
}

// A pivot may be the reference, be shared, ride on its own mount, or be measured from the other
// one.
pub fn drawn(edit rng: Rng) -> Rig {
  var mounts = List<Mount>()
  for latest_pivot in [2, 5] {
    var positions: List<Position> = [Position {}]
    for _ in 0..2 {
      (pitch, yaw) = if rng.chance(0.8) { (rng.between(-180, 180), rng.below(90)) } else { (0, 0) }
      positions.push(Position {
        pitch,
        yaw,
        travel: moved(drawn_triple(edit rng, 1.0), [0.0, 0.0, 2.0]),
      })
    }

    mounts.push(Mount { pivot: rng.between(0, latest_pivot), positions })
  }

  var points: List<Point> = [Point {}]
  for id in 1..8 {
    carrier = if id >= 6 { id - 6 } else { rng.below(3) }
    is_on_hull = carrier == 2 or mounts[1 - carrier].pivot == id
    var positions = [0, 0]
    for at, mount in mounts {
      if mount.pivot < id { positions[at] = rng.below(3) }
    }

    points.push(Point {
      on: if is_on_hull { none } else { carrier },
      from: rng.below(id),
      is_own: rng.chance(0.5),
      offset: drawn_triple(edit rng, 9.0),
      yaw: rng.between(-90, 90),
      positions,
    })
  }

  // The check may be of any point, but is mostly of a pivot, or a step or two before one.
  var checked: Int = if rng.chance(0.8) { mounts[rng.below(2)].pivot } else { rng.below(8) }
  for _ in 0..rng.below(3) { checked = points[checked].from }
  check = Point { from: (checked + rng.between(1, 7)) % 8, positions: [rng.below(3), rng.below(3)] }
  Rig { mounts, points, checked, error: drawn_triple(edit rng, 0.004), check }
}

// Moves a frame that's on `on` from rest to a position, or back. `resting` has the pivot.
fn Rig.carried(
  self,
  frame: Frame,
  on: Int?,
  positions: [Int; 2],
  resting: [Frame],
  is_back: Bool = false,
) -> Frame {
  id = on else return frame
  if positions[id] == 0 { return frame }
  position = @mounts[id].positions[positions[id]]
  pivot = resting[@mounts[id].pivot].at
  traveled = moved(pivot, position.travel)
  yawed = turned(Frame {}.axes, "bow-starboard", F64(position.yaw).to_radians())
  swing = turned(yawed, "bow-up", F64(position.pitch).to_radians())
  turn = if is_back {
    map_three([0, 1, 2], at => map_three(swing, axis => axis[at]))
  } else {
    swing
  }

  (start, end) = if is_back { (traveled, pivot) } else { (pivot, traveled) }
  Frame {
    at: moved(end, along(turn, moved(frame.at, start, -1.0))),
    axes: map_three(frame.axes, axis => along(turn, axis)),
  }
}

// Where each point's own statement puts it at rest, with the checked point moved by `shift`.
fn Rig.resting(self, shift: Triple) -> List<Frame> {
  var resting = List<Frame>()
  for id, point in @points {
    var frame = Frame {}
    if id > 0 {
      start = @carried(resting[point.from], @points[point.from].on, point.positions, resting)
      axes = if point.is_own { start.axes } else { Frame {}.axes }
      end = Frame {
        at: moved(start.at, along(axes, point.offset)),
        axes: turned(axes, "bow-starboard", F64(point.yaw).to_radians()),
      }

      frame = @carried(end, point.on, point.positions, resting, is_back: true)
    }

    if id == @checked { frame.at = moved(frame.at, shift) }
    resting.push(frame)
  }

  resting
}

// How far the check would move each point in each of the three positions, in meters.
pub fn Rig.gaps(self) -> List<[F64; 3]> {
  (surveyed, checked) = (@resting([0.0; 3]), @resting(@error))
  List.filled_by(@points.size, id => {
    map_three([0, 1, 2], position => {
      distance(
        @carried(surveyed[id], @points[id].on, [position; 2], surveyed).at,
        @carried(checked[id], @points[id].on, [position; 2], checked).at,
      )
    })
  })
}

fn lengths(meters: Triple) -> Text {
  [forward, starboard, down] = meters
  "{forward.to_fixed(9)} m forward, {starboard.to_fixed(9)} m starboard, {down.to_fixed(9)} m down"
}

fn Point.words(self) -> Text {
  axes = if @is_own { "own-axes" } else { "ship-axes" }
  "from p{@from} {axes} {lengths(@offset)} with m0 at{@positions[0]} with m1 at{@positions[1]}"
}

// The points are listed last first, so that none comes after one that it's found from.
pub fn Rig.text(self, tolerance_meters: F64) -> Text {
  var text = "ship Tern\nreference p0\ntolerance {tolerance_meters.to_fixed(9)} m, 1 deg\n"
  for id, mount in @mounts {
    text.add("mount m{id} pivot p{mount.pivot}\n")
    for at, position in mount.positions {
      text.add("  position at{at} {lengths(position.travel)}")
      text.add(" {position.pitch} deg bow-up, {position.yaw} deg bow-starboard\n")
    }
  }

  for id in reverse 1..@points.size {
    point = @points[id]
    on = if point.on is some(mount) { "m{mount}" } else { "hull" }
    text.add("point p{id} {point.words()} {point.yaw} deg bow-starboard on {on}\n")
  }

  resting = @resting([0.0; 3])
  start = @carried(resting[@check.from], @points[@check.from].on, @check.positions, resting)
  at_rest = Frame { at: moved(resting[@checked].at, @error) }
  end = @carried(at_rest, @points[@checked].on, @check.positions, resting)
  check = Point { ..@check, offset: moved(end.at, start.at, -1.0) }
  text + "check p{@checked} {check.words()}\n"
}
