import random
import ./helpers { loaded, surveyed }
import ./pivot_model
import ./route_model { Style, drawn, just_under, least_passing_tolerance, least_tolerance, legs_of }

// Returns the lines of each pair of routes that disagree, or of a check that a swing takes too far,
// counting from the first line of `text`.
fn found(text: Str) -> List<Text> {
  (survey, layout) = surveyed("{text}\ntolerance 5 mm, 0.1 deg")
  disagreements(survey, layout).map(disagreement => match disagreement {
    :at_rest(pair) =>
      "{pair.first.map(stop => stop.line - 2)} {pair.second.map(stop => stop.line - 2)}"
    :through_swing(gap) => "swing {gap.check.measurement.line - 2}"
  })
}

const mast = "point mast from ref 20 m up\n"

test "the tolerance is a distance, and reaching it exactly is allowed" {
  expect found(mast + "check mast from ref 20.003 m up, 4 mm port") == []
  expect found(mast + "check mast from ref 20.003 m up, 4.001 mm port") == ["[1] [2]"]
  expect found(mast + "check mast from ref 0.1 deg bow-up") == []
  expect found(mast + "check mast from ref 0.100001 deg bow-up") == ["[1] [2]"]
  expect found(mast + "check mast from ref 0.08 deg bow-up, 0.08 deg port-up") == ["[1] [2]"]
}

test "a check with no angles doesn't check the tilt" {
  mru = "sensor mru from ref 1 m up, 2 deg bow-up\n"
  expect found(mru + "check mru from ref 1 m up") == []
  expect found(mru + "check mru from ref 1 m up, 0 deg bow-up") == ["[1] [2]"]
}

test "a loop back to the reference has to close" {
  bow = mast + "point bow from mast 30 m forward, 15 m down\n"
  expect found(bow + "check ref from bow 30.004 m aft, 5 m down") == []
  expect found(bow + "check ref from bow 30.006 m aft, 5 m down") == ["[] [1, 2, 3]"]
}

test "two checks that each pass may disagree with each other" {
  expect found(mast + "check mast from ref 20.004 m up\ncheck mast from ref 19.996 m up")
    == ["[2] [3]"]
}

test "small differences add up along a route" {
  expect found(
    mast + """
      check mast from ref 20.004 m up
      sensor gnss from mast 1 m up
      check gnss from mast 1.004 m up
      """
  ) == ["[1, 3] [2, 4]"]
}

test "a small difference in tilt is a large one at the end of a long arm" {
  expect found("""
    sensor mru from ref 1 deg bow-up
    check mru from ref 1.05 deg bow-up
    sensor gnss from mru own-axes 30 m up
    """)
    == ["[1, 3] [2, 3]"]
}

test "a blunder is reported once, and doesn't hide another" {
  expect found(
    mast + """
      sensor gnss from mast 1 m up
      check mast from ref 20 m down
      check gnss from ref 21 m up
      check gnss from ref 12 m up
      """
  ) == ["[1] [3]", "[1, 2] [5]"]
}

test "a check allows for where the mounts were" {
  adcp = "mount keel position in position out 3 m down\nsensor adcp from ref 5 m down on keel\n"
  expect found(adcp + "check adcp from ref 8 m down with keel out") == []
  expect found(adcp + "check adcp from ref 8 m down") == ["[2] [3]"]
}

// A half turn doubles how far off the hinge is. A statement after these is on line 4.
const pole = """
  point hinge from ref 10 m aft
  mount pole pivot hinge position in position out 180 deg bow-up
  sensor usbl from ref 19 m aft on pole

  """

test "a swing may take a hinge's check exactly to the tolerance" {
  expect found(pole + "check hinge from ref 10.0015 m aft, 2 mm up") == []
  expect found(pole + "check hinge from ref 10.0015 m aft, 2.001 mm up") == ["swing 4"]
}

test "each check of a pivot is reported once, and at the pivot if it fails there" {
  checks = """
    check hinge from ref 10.003 m aft
    check hinge from ref 10.006 m aft
    check hinge from ref 10.003 m aft, 1 deg bow-up
    check hinge from ref 10.001 m aft
    check hinge from ref 10.004 m aft
    mount arm pivot hinge position in position out 180 deg bow-port
    sensor tip from ref 12 m aft on arm
    """
  expect found(pole + checks) == ["[1] [5]", "[1] [6]", "swing 4", "swing 8"]
}

// With the check's tilt as well, the mark on its 2 m arm would be 7.1 mm off.
test "a pivot is moved without being tilted" {
  (survey, layout) = surveyed(
    pole + """
      point mark from hinge own-axes 2 m forward on hull
      check hinge from ref 10 m aft, 4 mm port, 0.09 deg bow-port
      check hinge from ref 0.09 deg bow-port
      tolerance 5 mm, 0.1 deg
      """
  )
  expect disagreements(survey, layout).all(disagreement => disagreement is :at_rest(_))
}

test "a check of a pivot that's the reference moves every point alike" {
  about_ref = pole.replace("pivot hinge", "pivot ref").replace("10 m aft", "10 m aft on hull")
  expect found(about_ref + "check ref from hinge 10.005 m forward") == []
}

// A statement after these is on line 5.
const pole_by_mark =
  pole.replace("hinge from ref 10", "hinge from mark 9") + "point mark from ref 1 m aft\n"

test "a check of a point before the pivot is reported once, and at that point if it fails there" {
  expect found(pole_by_mark + "check mark from ref 1.0025 m aft") == []
  expect found(pole_by_mark + "check mark from ref 1.004 m aft") == ["swing 5"]
  expect found(pole_by_mark + "check mark from ref 1.006 m aft") == ["[4] [5]"]
}

// The check's tilt would put the hinge 3.1 mm off, and the sensor 6.3 mm.
test "a check's angles aren't followed through a swing" {
  by_own_axes = pole_by_mark.replace("from mark", "from mark own-axes")
  expect found(by_own_axes + "check mark from ref 1 m aft, 0.02 deg bow-up") == []
}

test "a loop back to the reference moves the pivot and every other point alike" {
  expect found(pole_by_mark + "check ref from mark 1.003 m forward, 4 mm up") == []
}

// Together they'd put the hinge 4 mm off, and the sensor 8 mm.
test "checks of a pivot aren't followed through a swing together" {
  expect found(pole + "check hinge from ref 10.002 m aft\ncheck hinge from ref 9.998 m aft") == []
}

test "a sensor that's measured exactly in two positions is refused if its hinge's check is near the tolerance" {
  expect found("""
    point hinge from ref 10 m aft
    check hinge from ref 9.996 m aft
    mount pole pivot hinge position in position out 90 deg bow-up
    sensor usbl from hinge ship-axes 9 m aft on pole
    check usbl from hinge ship-axes 9 m down with pole out
    """)
    == ["[2, 4] [2, 5]"]
}

test "a check that moves a point past the 10 km limit still passes" {
  far = "point far from hinge 9990 m aft on hull\n"
  expect found(pole + far + "check hinge from ref 10.002 m aft") == []
}

// Each hinge is measured from the last pole while that's swung, so it's twice as far off.
test "a chain of pivots that doubles a check's error a hundred times is reported" {
  var text = "check h0 from ref 1.001 m aft\npoint h0 from ref 1 m aft"
  for at in 0..100 {
    text.add("\nmount m{at} pivot h{at} position in position out 180 deg bow-up")
    text.add("\nsensor s{at} from ref 1 m aft on m{at}")
    text.add("\npoint h{at + 1} from s{at} ship-axes 0 m aft on hull with m{at} out")
  }

  expect found(text) == ["swing 1"]
}

// Both routes to b end in the same place, but only the one that hasn't passed a can go on through
// it.
test "a route isn't lost because another ends in the same place" {
  expect found("""
    point a from ref 1 m up
    point b from a 1 m up
    point c from a 1 m aft
    check b from ref 2 m up
    check a from b 1.004 m down
    check c from a 1 m aft, 4 mm down
    """)
    == ["[1, 3] [4, 5, 6]"]
}

test "routes disagree just when walking every one of them says so" (seeds: [Int; 8]) {
  for style in Style.all {
    for seed in seeds {
      (survey, layout) = drawn(style, seed)
      least = least_passing_tolerance(survey, layout)
      expect disagreements(Survey { ..survey, tolerance: least }, layout) == []
      for tolerance in just_under(least) {
        expect disagreements(Survey { ..survey, tolerance }, layout) != []
      }
    }
  }
}

test "a check of any point passes just when it would move no point too far, in any position" (
  seed: Int,
) {
  var rng = random.new(seed)
  for _ in 0..40 {
    rig = pivot_model.drawn(edit rng)
    widest = rig.gaps().flat_map(gaps => gaps).max() else panic("a rig has points")
    for (meters, agrees) in [(widest + 1e-6, true), (widest - 1e-6, false)] {
      (survey, layout) = loaded(rig.text(meters))
      expect disagreements(survey, layout).is_empty() == agrees
    }
  }
}

// With room for so few routes, most of these searches drop some.
test "routes that disagree never pass, however few a search keeps" (seed: Int) {
  for style in Style.all {
    (survey, layout) = drawn(style, seed)
    for tolerance in just_under(least_tolerance(survey, layout)) {
      pairs = compare_routes(layout, survey.points, legs_of(survey), tolerance, [1, 2]) catch _ {
        continue
      }

      expect pairs != []
        and pairs.all(pair => not agree(pair.first_end, pair.second_end, tolerance))
    }
  }
}

// Each leg of a traverse is measured twice, so there are up to 2^40 routes to its end. The two that
// are furthest apart differ by the sum of the legs' differences.
test "the worst of very many routes is found" (micrometers: [u8; 40], is_short: [Bool; 40]) {
  var text = "point p0 from ref 1 m up", total = 0
  for at, difference in micrometers {
    length = 1_000_000 + (if is_short[at] { -Int(difference) } else { Int(difference) })
    text.add("\npoint p{at + 1} from p{at} 1 m aft\ncheck p{at + 1} from p{at} {length}e-6 m aft")
    total += difference
  }

  expect found(text).is_empty() == (total <= 5000)
}

test "the worst of very many routes is found, right at the tolerance" {
  is_over = each(false, true)
  var text = "point p0 from ref 1 m up"
  for at in 0..100 {
    // These add up to 5 mm, or to a micrometer more.
    difference = if at == 50 and not is_over { 49 } else if at == 99 { 51 } else { 50 }
    length = 1_000_000 + (if at % 3 == 0 { -difference } else { difference })
    text.add("\npoint p{at + 1} from p{at} 1 m aft\ncheck p{at + 1} from p{at} {length}e-6 m aft")
  }

  expect found(text).is_empty() == not is_over
}

// Each leg is measured again, and that's off by so many micrometers forward, to port and up.
fn traverse(errors: [[Int; 3]]) -> Text {
  var text = "point p0 from ref 1 m up"
  for at, error in errors {
    text.add("\npoint p{at + 1} from p{at} 5 m forward\ncheck p{at + 1} from p{at}")
    text.add(" {5_000_000 + error[0]}e-6 m forward, {error[1]}e-6 m port, {error[2]}e-6 m up")
  }

  text
}

// The widest pair of routes splits the errors by a plane. Each such split is near a plane that has
// two of the errors in it, and those two may go either way.
fn widest_micrometers(errors: [[Int; 3]]) -> F64 {
  arrows = errors.map(error => vec3(F64(error[0]), F64(error[1]), F64(error[2])))
  var widest = 0.0
  for at, first in arrows {
    for second in arrows[..at] {
      across = first.cross(second)
      var rest = vec3(0.0, 0.0, 0.0)
      for arrow in arrows {
        rest = rest + arrow * F64(Int(arrow.dot(across) > 0.0) - Int(arrow.dot(across) < 0.0))
      }

      for both in [first + second, first - second] {
        widest = max(widest, max((rest + both).length(), (rest - both).length()))
      }
    }
  }

  widest
}

test "the worst of very many routes is found, in whatever direction it lies" (seed: Int) {
  var rng = random.new(seed), errors = List<[Int; 3]>()
  for _ in 0..25 {
    errors.push([rng.between(-9000, 9000), rng.between(-9000, 9000), rng.between(-9000, 9000)])
  }

  widest = widest_micrometers(errors)
  for (micrometers, agrees) in [(widest + 0.01, true), (widest - 0.2, false)] {
    (survey, layout) = surveyed("{traverse(errors)}\ntolerance {micrometers / 1000.0} mm, 0 deg")
    expect disagreements(survey, layout).is_empty() == agrees
  }
}

test "two of 256 routes that are 5.52 mm apart, on a slant, are found" {
  errors = [
    [-500, 800, 0],
    [800, -100, 0],
    [200, -800, 0],
    [100, -800, 0],
    [-800, 600, 0],
    [800, 100, 0],
    [-100, -700, 0],
    [-600, 400, 0],
  ]
  expect found(traverse(errors)).size > 0
  for (millimeters, agrees) in [("5.51", false), ("5.53", true)] {
    (survey, layout) = surveyed("{traverse(errors)}\ntolerance {millimeters} mm, 0 deg")
    expect disagreements(survey, layout).is_empty() == agrees
  }
}

// Where a bound is loose, the direction that it doubts may not be the one that matters.
test "a search keeps the furthest routes along each axis, and around each" {
  step = each(
    "1 mm forward",
    "1 mm port",
    "1 mm up",
    "0.02 deg port-up",
    "0.02 deg bow-up",
    "0.02 deg bow-port",
  )
  sign = each("", "-")
  var text = "point p0 from ref 1 m up"
  for at in 0..8 {
    text.add("\npoint p{at + 1} from p{at} own-axes 0 m up")
    text.add("\ncheck p{at + 1} from p{at} own-axes {sign}{step}")
  }

  (survey, layout) = surveyed("{text}\ntolerance 7.5 mm, 0.15 deg")
  var search = Search(layout, survey.points, Tolerance { length: 7_500_000, degrees: 0.15 }, [], 1)
  expect search.run(layout, legs_of(survey)).map(pair => pair.second.size) == [9]
  expect not search.has_followed_all()
}

// Each sensor's tilt is measured twice, and the next is on an arm from it. The routes are at most
// 5 mm apart, but the bound allows for the arms to move either way.
test "routes that the bounds doubt are all followed, or else the survey is refused" {
  var text = "sensor p0 from ref 1 m up"
  for at in 0..7 {
    text.add("\nsensor p{at + 1} from p{at} own-axes 1 m forward")
    text.add("\ncheck p{at + 1} from p{at} own-axes 1 m forward, 0.012 deg bow-up")
  }

  expect found(text) == []
  (survey, layout) = surveyed("{text}\ntolerance 5 mm, 0.1 deg")
  tolerance = Tolerance { length: 5_000_000, degrees: 0.1 }
  expect compare_routes(layout, survey.points, legs_of(survey), tolerance, [
    64,
  ]) fails TooManyRoutes { point: 8 }
}

// Eight marks each sight the other seven. The sights from p1 are 1 mm high, and the rest are within
// 0.1 mm. A route leaves p1 once and has at most eight sights, so no two are over 2.6 mm apart.
test "a small network that's measured both ways passes, if its routes agree" {
  var text = ""
  for to in 1..=8 {
    text.add("point p{to} from ref {to} m aft\n")
    for from in 1..=8 {
      if from == to { continue }
      micrometers = if from == 1 { 1000 } else { (from * 37 + to * to * 11) % 201 - 100 }
      text.add("check p{to} from p{from} {to - from} m aft, {micrometers}e-3 mm up\n")
    }
  }

  expect found(text) == []
}
