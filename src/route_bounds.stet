// Shows that routes agree without following them, which matters because their number can double at
// each point. A route's drift is how far it ends from where the survey puts its point. The furthest
// that any route drifts in one direction takes a single pass over the legs, and enough directions
// box all of the routes in.
//
// A bound is never too small. It's exact for places if the legs all give one in the ship's axes, no
// mount had swung, and routes can't pass more than a dozen points in either order.
import graph
import vectors { Vec3, vec3 }
import ./geometry
import ./layout { Layout }
import ./path_bound { Step }
import ./survey { Leg, PointId, Tolerance, reference }

// In nanometers for a place. For a tilt it's the axis of the turn, times its radians.
pub type Drift = Vec3<F64>

// The routes to a point may be too far apart in this direction, along it or around it.
pub data Doubt { point: PointId, direction: Drift }

// Returns nothing only if all the routes to each point agree.
pub fn doubts(layout: Layout, point_count: Size, legs: [Leg], tolerance: Tolerance) -> List<Doubt> {
  network = Network(point_count, legs)

  // A swing turns a drift without making it larger, so the sizes of drifts are bounded first.
  turns = legs.map(leg => turn_of(layout, leg))
  radians = network.furthest(turns, error => error.length())
  shifts = legs.map(leg => shift_of(layout, leg, radians[leg.measurement.from]))
  nanometers = network.furthest(shifts, error => error.length())

  var aimed_turns = List<Effect>(), aimed_shifts = List<Effect>()
  for at, leg in legs {
    from = leg.measurement.from
    is_swung = has_swung(layout, leg)
    aimed_turns.push(aimed_turn(turns[at], radians[from], is_swung))
    aimed_shifts.push(if is_swung { shifts[at].unaimed(nanometers[from]) } else { shifts[at] })
  }

  [
    network.doubt(aimed_shifts, tolerance.most_nanometers()),
    network.doubt(aimed_turns, tolerance.most_degrees().to_radians()),
  ].filter_map(doubt => doubt)
}

// What a leg does to a route's drift: it keeps the drift or forgets it, and adds its own error. The
// true drift is within `slack` of that.
data Effect { keeps: Bool, error: Drift, slack: F64 = 0.0 }

// For a leg that turns the drift that it keeps, which is at most `size`, to another direction.
fn Effect.unaimed(self, size: F64) -> Effect {
  if @keeps { Effect { keeps: false, error: @error, slack: @slack + size } } else { self }
}

fn has_swung(layout: Layout, leg: Leg) -> Bool {
  [leg.measurement.from, leg.to].any(point => layout.has_swung(point, leg.measurement.arrangement))
}

fn turn_of(layout: Layout, leg: Leg) -> Effect {
  end = layout.end_of(leg)
  Effect {
    keeps: leg.gives_tilt() and leg.measurement.axes == :own,
    error: geometry.turn_between(layout.at_rest(leg.to).tilt, end.tilt),
  }
}

// Turns don't quite add as arrows do. Up to a radian in all, the difference is less than the
// product of their sizes.
fn aimed_turn(turn: Effect, start_radians: F64, is_swung: Bool) -> Effect {
  if not turn.keeps { return turn }
  radians = start_radians + turn.error.length()
  if is_swung or radians > 1.0 {
    return Effect { keeps: false, error: Vec3.zero(), slack: radians }
  }

  Effect { ..turn, slack: start_radians * turn.error.length() }
}

// A leg turns an offset up to three times, and each rounds both this route and the surveyed one.
const rounding_nanometers = 6.0

fn shift_of(layout: Layout, leg: Leg, start_radians: F64) -> Effect {
  end = layout.end_of(leg)
  is_own = leg.measurement.axes == :own

  // A leg in its start's own axes is an arm, which moves as that start's tilt drifts.
  arm = if is_own { leg.measurement.pose().at.vector().length() } else { 0.0 }
  rounding = if is_own or has_swung(layout, leg) { rounding_nanometers } else { 0.0 }
  Effect {
    keeps: leg.gives_place(),
    error: end.at.minus(layout.at_rest(leg.to).at).vector(),
    slack: arm * start_radians + rounding,
  }
}

// A leg, by its place in the list. It closes a loop if every route to its start has passed its end,
// and then no route goes on from it.
data Link { leg: Size, from: PointId, closes_loop: Bool }

type Network {
  links_to: List<List<Link>>,
  // Points that routes can pass in more than one order share a group. Others have their own.
  groups: graph.Components,
  // Each point's number within its group, in the survey's order.
  ranks: List<Size>,
}

fn Network.new(point_count: Size, legs: [Leg]) -> Network {
  onward = graph.Graph.from_edges(point_count, legs.map(leg => (leg.measurement.from, leg.to)))
    else panic("a leg joins two of the survey's points")
  dominators = onward.dominators(reference)
  var links_to = List.filled(point_count, List<Link>())
  for at, leg in legs {
    from = leg.measurement.from
    links_to[leg.to].push(Link { leg: at, from, closes_loop: dominators.dominates(leg.to, from) })
  }

  needs = graph.Graph.of(links_to, (edit edges, links) => {
    for link in links {
      if not link.closes_loop { edges.add(link.from) }
    }
  })

  groups = needs.strongly_connected_components()
  var ranks = List<Size>(), sizes = List.filled(groups.count, Size(0))
  for group in groups.labels {
    ranks.push(sizes[group])
    sizes[group] += 1
  }

  Network { links_to, groups, ranks }
}

// For each point, a bound on `measure` of any route's drift. That may be its size, or how far it
// goes in some direction. No bound is below zero, which is the drift of the point's own route.
fn Network.furthest(self, effects: [Effect], measure: fn(Drift) -> F64) -> List<F64> {
  gains = effects.map(effect => measure(effect.error) + effect.slack)

  // These are for the routes that may go on. One enters a group once, and takes a path through it.
  var onward = List.filled(@links_to.size, 0.0)
  for group in 0..@groups.count {
    var starts = List.filled(@groups.members(group).size, path_bound.impossible)
    var steps = List<Step>()
    for point in @groups.members(group) {
      edit entering = starts[@ranks[point]]
      for link in @links_to[point] {
        if link.closes_loop { continue }
        if not effects[link.leg].keeps {
          entering = max(entering, gains[link.leg])
        } else if @groups.labels[link.from] == group {
          steps.push(Step { from: @ranks[link.from], to: @ranks[point], gain: gains[link.leg] })
        } else {
          entering = max(entering, onward[link.from] + gains[link.leg])
        }
      }
    }

    ends = path_bound.most_at_ends(starts, steps)
    for point in @groups.members(group) { onward[point] = max(ends[@ranks[point]], 0.0) }
  }

  @links_to.map(links => {
    var furthest = 0.0
    for link in links {
      kept = if effects[link.leg].keeps { onward[link.from] } else { 0.0 }
      furthest = max(furthest, kept + gains[link.leg])
    }

    furthest
  })
}

// A square on the face of a cube, which stands for the directions from the cube's middle through
// it. `across` and `along` reach from its middle to two of its sides.
data Patch { middle: Drift, across: Drift, along: Drift }

// Opposite directions have the same width, so three faces are enough.
const faces = [
  Patch { middle: vec3(1.0, 0.0, 0.0), across: vec3(0.0, 1.0, 0.0), along: vec3(0.0, 0.0, 1.0) },
  Patch { middle: vec3(0.0, 1.0, 0.0), across: vec3(0.0, 0.0, 1.0), along: vec3(1.0, 0.0, 0.0) },
  Patch { middle: vec3(0.0, 0.0, 1.0), across: vec3(1.0, 0.0, 0.0), along: vec3(0.0, 1.0, 0.0) },
]

fn Patch.corners(self) -> [Drift; 4] {
  (left, right) = (@middle - @across, @middle + @across)
  [left - @along, left + @along, right - @along, right + @along]
}

// Only routes that nearly fill the tolerance in a whole range of directions need this many.
const max_patches = 10_000

// Looks for a direction in which the routes to some point may be more than `limit` apart.
fn Network.doubt(self, effects: [Effect], limit: F64) -> Doubt? {
  var patches: List<Patch> = [faces[0], faces[1], faces[2]], next = 0
  while next < patches.size {
    patch = patches[next]
    next += 1
    direction = patch.middle.normalize_or_zero()
    ahead = @furthest(effects, error => error.dot(direction))
    behind = @furthest(effects, error => -error.dot(direction))
    widths = List.filled_by(ahead.size, point => ahead[point] + behind[point])
    point = widths.find_max_by(width => width) else panic("a survey has a reference")

    // Two routes that are over the limit, in any of the patch's directions, are further apart than
    // the limit times this cosine in its middle one.
    var cosine = 1.0
    for corner in patch.corners() {
      cosine = min(cosine, corner.normalize_or_zero().dot(direction))
    }

    if widths[point] <= limit * cosine { continue }
    if widths[point] > limit or patches.size > max_patches { return Doubt { point, direction } }
    for corner in patch.corners() {
      middle = (patch.middle + corner) / 2.0
      patches.push(Patch { middle, across: patch.across / 2.0, along: patch.along / 2.0 })
    }
  }

  none
}
