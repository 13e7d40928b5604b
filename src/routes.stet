// Compares the routes by which a survey reaches each point. A route starts at the reference, and
// follows measurements and checks in the direction that they were taken. Nothing here moves a
// point.
import vectors { vec3 }
import ./geometry { Pose }
import ./layout { Layout }
import ./pivots { Gap }
import ./route_bounds { Drift }
import ./survey { Leg, Point, PointId, Survey, Tolerance, reference }

// A route's arrival at a point, by the measurement on that line.
pub data Stop { point: PointId, line: Int }

// Two routes that end at the same point, and where each puts it with the mounts at rest.
pub data Pair { first: List<Stop>, first_end: Pose, second: List<Stop>, second_end: Pose }

// Two routes may end too far apart. Or they reach a pivot, or a point that it's measured from,
// within tolerance, and a swing makes that too far for another point.
pub type Disagreement = at_rest(Pair) | through_swing(Gap)

// No two routes were found to disagree, but those to this point may, and are too many to compare.
pub data TooManyRoutes { point: PointId }

pub fn disagreements(survey: Survey, layout: Layout) -> List<Disagreement> {
  claim if succeeds and result.is_empty() and survey.tolerance is some(tolerance) {
    every check in survey.checks { closes(layout, check, tolerance) }
  }

  // Every check of a point that leads to a pivot has been followed through the swings, and left no
  // gap. `leading_to_pivots` claims that those include the pivots themselves.
  claim if succeeds and result.is_empty() and survey.tolerance is some(tolerance) {
    every check in survey.checks {
      if pivots.leading_to_pivots(survey.points, survey.mounts).has(check.to) {
        pivots.widest_gap(layout, survey.points, check, tolerance) is none
      }
    }
  }

  // The routes that pass are those along every measurement and check, at the survey's own
  // tolerance.
  claim if succeeds and result.is_empty() and survey.tolerance is some(tolerance) {
    any compare_routes(laid_out, points, legs, limit, _) returned [] {
      identical(laid_out, layout)
        and identical(points, survey.points)
        and identical(limit, tolerance)
        and (every check in survey.checks { includes(legs, check) })
        and includes_measurements(legs, survey.points)
    }
  }

  // A survey that has checks has a tolerance.
  tolerance = survey.tolerance else return []
  failed = survey.checks.filter(check => not closes(layout, check, tolerance))
  passed = survey.checks.filter(check => closes(layout, check, tolerance))
  blunders = failed.map(check => beside_surveyed_route(layout, survey.points, check))
  gaps = gaps_through_swings(survey, layout, passed, tolerance)
  others = pairs_that_add_up(layout, survey.points, passed, tolerance) catch too_many {
    if blunders.is_empty() and gaps.is_empty() { fail too_many }
    List<Pair>()
  }

  (blunders + others).map(pair => Disagreement.at_rest(pair))
    + gaps.map(gap => Disagreement.through_swing(gap))
}

// Whether a check ends where the survey puts its point.
fn closes(layout: Layout, check: Leg, tolerance: Tolerance) -> Bool {
  agree(layout.end_of(check), layout.at_rest(check.to), tolerance)
}

// Sets the route that places a check's point beside the one that ends with that check.
fn beside_surveyed_route(layout: Layout, points: [Point], check: Leg) -> Pair {
  Pair {
    first: surveyed_stops(points, check.to),
    first_end: layout.at_rest(check.to),
    second: surveyed_stops(points, check.measurement.from) + [last_stop(check)],
    second_end: layout.end_of(check),
  }
}

// The route from the reference by each point's own measurement.
fn surveyed_stops(points: [Point], end: PointId) -> List<Stop> {
  var stops = List<Stop>(), point = end
  while points[point].measurement is some(measurement) {
    stops.push(Stop { point, line: measurement.line })
    point = measurement.from
  }

  stops.reversed()
}

fn last_stop(leg: Leg) -> Stop { Stop { point: leg.to, line: leg.measurement.line } }

// A check that passes at its own point may still move another too far, once a mount swings.
fn gaps_through_swings(
  survey: Survey,
  layout: Layout,
  checks: [Leg],
  tolerance: Tolerance,
) -> List<Gap> {
  leading = pivots.leading_to_pivots(survey.points, survey.mounts)
  checks
    .filter(check => leading.has(check.to))
    .filter_map(check => pivots.widest_gap(layout, survey.points, check, tolerance))
}

// Checks that each pass may still disagree with one another, or add up along a route.
fn pairs_that_add_up(
  layout: Layout,
  points: [Point],
  checks: [Leg],
  tolerance: Tolerance,
) -> List<Pair> {
  legs = placing_legs(points) + checks
  limits = [usual_routes_kept, Size((max_comparisons / max(legs.size, 1)).isqrt())]
  compare_routes(layout, points, legs, tolerance, limits)
}

spec fn includes(legs: [Leg], wanted: Leg) -> Bool {
  any leg in legs { identical(leg, wanted) }
}

spec fn includes_measurements(legs: [Leg], points: [Point]) -> Bool {
  every to, point in points {
    if point.measurement is some(measurement) {
      includes(legs, Leg { to, measurement, is_check: false })
    }
  }
}

fn placing_legs(points: [Point]) -> List<Leg> {
  claim includes_measurements(result, points)

  var legs = List<Leg>()
  for to, point in points {
    legs.push(Leg { to, measurement: point.measurement else continue, is_check: false })
  }

  legs
}

// The number of routes can double at each point, so a search only keeps so many. A quick one finds
// most disagreements, and a second keeps as many as about a second's comparisons allow.
const usual_routes_kept = 64
const max_comparisons = 50_000_000

// Searches with each of `limits` in turn, for as long as they rise and the answer is in doubt.
fn compare_routes(
  layout: Layout,
  points: [Point],
  legs: [Leg],
  tolerance: Tolerance,
  limits: [Size],
) -> List<Pair> {
  // Routes only pass if the bounds leave no doubt, or a search has followed every one.
  claim if succeeds and result.is_empty() {
    route_bounds.doubts(layout, points.size, legs, tolerance) returned []
      or Search.has_followed_all(_) returned true and Search.run(_, layout, legs) returned []
  }

  claim before Search.new(laid_out, searched, limit, _, _) {
    identical(laid_out, layout) and identical(searched, points) and identical(limit, tolerance)
  }

  doubts = route_bounds.doubts(layout, points.size, legs, tolerance)
  doubt = doubts.first() else return []
  for at, routes_kept in limits {
    if at > 0 and routes_kept <= limits[at - 1] { break }
    var search = Search(layout, points, tolerance, doubts.map(each => each.direction), routes_kept)
    found = search.run(layout, legs)
    if not found.is_empty() or search.has_followed_all() { return found }
  }

  fail TooManyRoutes { point: doubt.point }
}

fn agree(first: Pose, second: Pose, tolerance: Tolerance) -> Bool {
  first.at.distance(second.at) <= tolerance.most_nanometers()
    and geometry.degrees_between(first.tilt, second.tilt) <= tolerance.most_degrees()
}

type RouteId = Size

type Route {
  point: PointId,
  end: Pose,
  // The route that this extends, and the line that extends it. The reference has none.
  last_leg: (RouteId, Int)?,
  // A route that comes back to a point is compared there, but doesn't go around again.
  is_loop: Bool = false,
}

type Search {
  // The first routes are the ones that place the points, so a point's id is also its route's.
  routes: List<Route> = [],
  ending_at: List<List<RouteId>> = [],
  tolerance: Tolerance,
  // Past this many routes to a point, a new one is still compared, but it's only kept while it's
  // the furthest out along one of `directions`, or around one.
  routes_kept: Size,
  directions: List<Drift>,
  has_dropped_any: Bool = false,
}

fn Search.new(
  layout: Layout,
  points: [Point],
  tolerance: Tolerance,
  doubted: [Drift],
  routes_kept: Size,
) -> Search {
  directions = doubted + [vec3(1.0, 0.0, 0.0), vec3(0.0, 1.0, 0.0), vec3(0.0, 0.0, 1.0)]
  var search = Search { tolerance, routes_kept, directions }
  for id, point in points {
    last_leg = point.measurement.map(measurement => (measurement.from, measurement.line))
    search.routes.push(Route { point: id, end: layout.at_rest(id), last_leg })
    search.ending_at.push([id])
  }

  search
}

fn Search.has_followed_all(self) -> Bool { not @has_dropped_any }

// Extends every route by every leg, and reports each leg at most once.
fn Search.run(edit self, layout: Layout, legs: [Leg]) -> List<Pair> {
  var legs_from = List.filled(@ending_at.size, List<Leg>())
  for leg in legs { legs_from[leg.measurement.from].push(leg) }

  var found = List<Pair>(), reported_lines = Set<Int>(), next: RouteId = 0
  while next < @routes.size {
    route = @routes[next]
    goes_on = not route.is_loop and @ending_at[route.point].has(next)
    for leg in legs_from[route.point] {
      if not goes_on or reported_lines.has(leg.measurement.line) { continue }
      end = layout.arrival(route.end, leg)
      if @ending_at[leg.to].first_where(id => not agree(@routes[id].end, end, @tolerance))
          is some(other) {
        found.push(@pair(other, next, leg, end))
        reported_lines.add(leg.measurement.line)
      } else {
        @keep_if_new(next, leg, end)
      }
    }

    next += 1
  }

  found
}

fn Search.keep_if_new(edit self, start: RouteId, leg: Leg, end: Pose) {
  if @ending_at[leg.to].any(id => @stands_in(id, start, end)) { return }
  is_loop = leg.to == reference or @stops(start).any(stop => stop.point == leg.to)
  @ending_at[leg.to].push(@routes.size)
  @routes.push(Route { point: leg.to, end, last_leg: (start, leg.measurement.line), is_loop })
  if @ending_at[leg.to].size > @routes_kept { @drop_inner_routes(leg.to, is_loop) }
}

// Whether a known route can stand in for one that goes on from `start` to `end`. It has to end in
// the same place, and be free to go on wherever that one is.
fn Search.stands_in(self, known: RouteId, start: RouteId, end: Pose) -> Bool {
  route = @routes[known]
  if route.end != end { return false }
  (previous, _) = route.last_leg else return true
  if previous == start { return true }
  passed = Set.of(@stops(start).map(stop => stop.point))
  @stops(previous).all(stop => passed.has(stop.point))
}

// Loops are judged apart from the other routes, since they can't go on in their place.
fn Search.drop_inner_routes(edit self, point: PointId, is_loop: Bool) {
  rivals = @ending_at[point].filter(id => @routes[id].is_loop == is_loop)
  surveyed = @routes[point].end
  shifts = rivals.map(id => @routes[id].end.at.minus(surveyed.at).vector())
  turns = rivals.map(id => geometry.turn_between(surveyed.tilt, @routes[id].end.tilt))
  var kept = Set.of(@ending_at[point][..@routes_kept])
  for drifts in [shifts, turns] {
    for way in @directions {
      if drifts.find_min_by(drift => drift.dot(way)) is some(at) { kept.add(rivals[at]) }
      if drifts.find_max_by(drift => drift.dot(way)) is some(at) { kept.add(rivals[at]) }
    }
  }

  if not rivals.all(id => kept.has(id)) { @has_dropped_any = true }
  @ending_at[point] = @ending_at[point].filter(id => kept.has(id) or @routes[id].is_loop != is_loop)
}

fn Search.stops(self, id: RouteId) -> List<Stop> {
  var stops = List<Stop>(), at = id
  while @routes[at].last_leg is some((previous, line)) {
    stops.push(Stop { point: @routes[at].point, line })
    at = previous
  }

  stops.reversed()
}

// Sets a known route beside the one that goes on from `start` by `leg`.
fn Search.pair(self, known: RouteId, start: RouteId, leg: Leg, end: Pose) -> Pair {
  Pair {
    first: @stops(known),
    first_end: @routes[known].end,
    second: @stops(start) + [last_stop(leg)],
    second_end: end,
  }
}
