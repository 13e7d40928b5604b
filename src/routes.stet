// Compares the routes by which a survey reaches each point. A route starts at the reference, and
// follows measurements and checks in the direction that they were taken. Nothing here moves a
// point.
import ./geometry { Pose }
import ./layout { Layout }
import ./survey { Leg, PointId, Survey, Tolerance, reference }

// A route's arrival at a point, by the measurement on that line.
pub data Stop { point: PointId, line: Int }

// Two routes that end at the same point, and where each puts it with the mounts at rest.
pub data Disagreement { first: List<Stop>, first_end: Pose, second: List<Stop>, second_end: Pose }

pub fn disagreements(survey: Survey, layout: Layout) -> List<Disagreement> {
  claim if result.is_empty() and survey.tolerance is some(tolerance) {
    every check in survey.checks { closes(layout, check, tolerance) }
  }

  // A survey that has checks has a tolerance.
  tolerance = survey.tolerance else return []
  failed = survey.checks.filter(check => not closes(layout, check, tolerance))
  passed = survey.checks.filter(check => closes(layout, check, tolerance))

  // Checks that each pass may still disagree with one another, or add up along a route.
  var search = Search(survey, layout, tolerance)
  blunders = failed.map(check => {
    start = check.measurement.from
    search.disagreement(check.to, start, check, layout.arrival(layout.at_rest(start), check))
  })

  blunders + search.run(survey, layout, passed)
}

// Whether a check ends where the survey puts its point.
fn closes(layout: Layout, check: Leg, tolerance: Tolerance) -> Bool {
  end = layout.arrival(layout.at_rest(check.measurement.from), check)
  agree(end, layout.at_rest(check.to), tolerance)
}

fn agree(first: Pose, second: Pose, tolerance: Tolerance) -> Bool {
  first.at.minus(second.at).vector().length() <= tolerance.most_nanometers()
    and geometry.degrees_between(first.tilt, second.tilt) <= tolerance.most_degrees()
}

type RouteId = Size

type Route {
  point: PointId,
  end: Pose,
  // The route that this extends, and the line that extends it. The reference has none.
  last_leg: (RouteId, Int)?,
  // A route that comes back to a point is compared there, but doesn't go around again.
  is_loop: Bool = false,
}

// The number of routes can double at each point. Past this many, a new one is still compared, but
// it's only kept while it's the furthest out along an axis or around one.
const routes_always_kept = 64

// The first routes are the ones that place the points, so a point's id is also its route's.
type Search { routes: List<Route>, ending_at: List<List<RouteId>>, tolerance: Tolerance }

fn Search.new(survey: Survey, layout: Layout, tolerance: Tolerance) -> Search {
  var search = Search { routes: [], ending_at: [], tolerance }
  for id, point in survey.points {
    last_leg = point.measurement.map(measurement => (measurement.from, measurement.line))
    search.routes.push(Route { point: id, end: layout.at_rest(id), last_leg })
    search.ending_at.push([id])
  }

  search
}

// Extends every route by every leg, and reports each leg at most once.
fn Search.run(edit self, survey: Survey, layout: Layout, checks: [Leg]) -> List<Disagreement> {
  var legs_from = List.filled(survey.points.size, List<Leg>())
  for to, point in survey.points {
    measurement = point.measurement else continue
    legs_from[measurement.from].push(Leg { to, measurement, is_check: false })
  }

  for check in checks { legs_from[check.measurement.from].push(check) }

  var found = List<Disagreement>(), reported_lines = Set<Int>(), next: RouteId = 0
  while next < @routes.size {
    route = @routes[next]
    goes_on = not route.is_loop and @ending_at[route.point].has(next)
    for leg in legs_from[route.point] {
      if not goes_on or reported_lines.has(leg.measurement.line) { continue }
      end = layout.arrival(route.end, leg)
      if @ending_at[leg.to].first_where(id => not agree(@routes[id].end, end, @tolerance))
          is some(other) {
        found.push(@disagreement(other, next, leg, end))
        reported_lines.add(leg.measurement.line)
      } else {
        @keep_if_new(next, leg, end)
      }
    }

    next += 1
  }

  found
}

fn Search.keep_if_new(edit self, start: RouteId, leg: Leg, end: Pose) {
  if @ending_at[leg.to].any(id => @stands_in(id, start, end)) { return }
  is_loop = leg.to == reference or @stops(start).any(stop => stop.point == leg.to)
  @ending_at[leg.to].push(@routes.size)
  @routes.push(Route { point: leg.to, end, last_leg: (start, leg.measurement.line), is_loop })
  if @ending_at[leg.to].size > routes_always_kept { @drop_inner_routes(leg.to, is_loop) }
}

// Whether a known route can stand in for one that goes on from `start` to `end`. It has to end in
// the same place, and be free to go on wherever that one is.
fn Search.stands_in(self, known: RouteId, start: RouteId, end: Pose) -> Bool {
  route = @routes[known]
  if route.is_loop or route.end != end { return false }
  (previous, _) = route.last_leg else return true
  if previous == start { return true }
  passed = Set.of(@stops(start).map(stop => stop.point))
  @stops(previous).all(stop => passed.has(stop.point))
}

// Loops are judged apart from the other routes, since they can't go on in their place.
fn Search.drop_inner_routes(edit self, point: PointId, is_loop: Bool) {
  rivals = @ending_at[point].filter(id => @routes[id].is_loop == is_loop)
  drifts = rivals.map(id => drift(@routes[point].end, @routes[id].end))
  var kept = Set.of(@ending_at[point][..routes_always_kept])
  for way in 0..6 {
    if drifts.find_min_by(each_way => each_way[way]) is some(at) { kept.add(rivals[at]) }
    if drifts.find_max_by(each_way => each_way[way]) is some(at) { kept.add(rivals[at]) }
  }

  @ending_at[point] = @ending_at[point].filter(id => kept.has(id) or @routes[id].is_loop != is_loop)
}

// How far `end` is from `surveyed` along each axis, and around each.
fn drift(surveyed: Pose, end: Pose) -> [F64; 6] {
  shift = end.at.minus(surveyed.at).vector()
  turn = geometry.turn_between(surveyed.tilt, end.tilt)
  [shift.x, shift.y, shift.z, turn.x, turn.y, turn.z]
}

fn Search.stops(self, id: RouteId) -> List<Stop> {
  var stops = List<Stop>(), at = id
  while @routes[at].last_leg is some((previous, line)) {
    stops.push(Stop { point: @routes[at].point, line })
    at = previous
  }

  stops.reversed()
}

// Sets a known route beside the one that goes on from `start` by `leg`.
fn Search.disagreement(self, known: RouteId, start: RouteId, leg: Leg, end: Pose) -> Disagreement {
  Disagreement {
    first: @stops(known),
    first_end: @routes[known].end,
    second: @stops(start) + [Stop { point: leg.to, line: leg.measurement.line }],
    second_end: end,
  }
}
