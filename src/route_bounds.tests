import random { Rng }
import ./geometry { Offset, Order, Pose }
import ./helpers { surveyed }
import ./route_model { Style, drawn, just_under, least_tolerance, legs_of }
import ./survey { Survey }

fn is_cleared(survey: Survey, layout: Layout, tolerance: Tolerance) -> Bool {
  doubts(layout, survey.points.size, legs_of(survey), tolerance).is_empty()
}

test "routes that disagree are never cleared" (seed: Int) {
  for style in Style.all {
    for offset in 0..10 {
      (survey, layout) = drawn(style, seed +% offset)
      for tolerance in just_under(least_tolerance(survey, layout)) {
        expect not is_cleared(survey, layout, tolerance)
      }
    }
  }
}

test "plain routes are cleared right up to the tolerance" (seed: Int) {
  (survey, layout) = drawn(:plain, seed)
  least = least_tolerance(survey, layout)
  expect is_cleared(survey, layout, Tolerance { ..least, degrees: least.degrees * 1.000_001 })
}

test "in a small survey, so are checks of place that run both ways" (seed: Int) {
  (drawn_survey, layout) = drawn(each(Style.looped, Style.mostly_exact), seed)
  survey = Survey { ..drawn_survey, checks: drawn_survey.checks.filter(leg => leg.gives_place()) }
  least = least_tolerance(survey, layout)
  expect is_cleared(survey, layout, Tolerance { ..least, degrees: least.degrees * 1.000_001 })
}

// The loops are 4 mm off, one each, and no route goes on from one.
test "sights back along a traverse don't add up" {
  var text = "tolerance 4 mm, 0 deg\npoint p0 from ref 1 m up"
  for at in 0..30 {
    text.add("\npoint p{at + 1} from p{at} 1 m aft\ncheck p{at} from p{at + 1} 1.004 m forward")
  }

  (survey, layout) = surveyed(text)
  expect is_cleared(survey, layout, Tolerance { length: 4_000_000, degrees: 0.0 })
  expect not is_cleared(survey, layout, Tolerance { length: 3_999_000, degrees: 0.0 })
}

// The routes may be 2 apart in every direction, which no number of patches shows to be under 2.
test "running out of patches leaves a doubt" {
  (survey, _) = surveyed("point a from ref 1 m up")
  network = Network(2, legs_of(survey))
  effects = [Effect { keeps: true, error: Vec3.zero(), slack: 1.0 }]
  expect network.doubt(effects, 2.01) is none
  expect network.doubt(effects, 2.000_001) is not none
}

fn drawn_pose(edit rng: Rng, near: Pose, radians: F64) -> Pose {
  var turns = [0.0; 3]
  for edit turn in turns { turn = (2.0 * rng.float() - 1.0) * radians }
  shift = Offset {
    forward: rng.between(-9, 9),
    starboard: rng.between(-9, 9),
    down: rng.between(-9, 9),
  }

  Pose { at: near.at.plus(shift), tilt: Order.yaw_pitch_roll.tilt(turns).times(near.tilt) }
}

fn expect_within_slack(effect: Effect, before: Drift, after: Drift) {
  kept = if effect.keeps { before } else { Vec3.zero() }
  expect (after - kept - effect.error).length() <= effect.slack + 1e-9
}

// Whole surveys seldom reach these margins: a few nanometers of rounding, and turns past a radian.
test "a leg moves a route's drift by its error, give or take its slack" (seed: Int) {
  var rng = random.new(seed)
  (survey, layout) = drawn(each(Style.swung, Style.wild), seed)
  for leg in legs_of(survey) {
    (from, to) = (layout.at_rest(leg.measurement.from), layout.at_rest(leg.to))
    for most_radians in [0.0, 1e-10, 0.1, 3.0] {
      start = drawn_pose(edit rng, from, most_radians)
      end = layout.arrival(start, leg)
      (turn, shift) =
        (geometry.turn_between(from.tilt, start.tilt), start.at.minus(from.at).vector())
      is_swung = has_swung(layout, leg)
      turning = aimed_turn(turn_of(layout, leg), turn.length(), is_swung)
      expect_within_slack(turning, turn, geometry.turn_between(to.tilt, end.tilt))
      shifting = shift_of(layout, leg, turn.length())
      aimed = if is_swung { shifting.unaimed(shift.length()) } else { shifting }
      expect_within_slack(aimed, shift, end.at.minus(to.at).vector())
    }
  }
}
