import ./helpers { map_three }

const down_positive = Conventions {
  directions: Directions { x: :forward, y: :starboard, z: :down },
  senses: Senses { roll: :port_up, pitch: :bow_up, yaw: :bow_starboard },
}

fn tilted(degrees: [F64; 3]) -> Pose {
  Pose { tilt: Order.yaw_pitch_roll.tilt(map_three(degrees, angle => angle.to_radians())) }
}

test "lengths follow a system's axes, unit and digits" {
  pose = Pose { at: Offset { forward: 3_048_000_000, starboard: -500_000, down: 1_524_000_000 } }
  expect down_positive.numbers(pose).lengths == [3048, -1, 1524]

  up_in_feet = Conventions {
    ..down_positive,
    directions: Directions { x: :port, y: :aft, z: :up },
    length_unit: :ft,
    length_places: 2,
  }

  expect up_in_feet.numbers(pose).lengths == [0, -1000, -500]
}

test "angles follow a system's senses, unit and order" {
  pose = tilted([1.0, 2.0, 3.0])
  expect down_positive.numbers(pose).angles == [1000, 2000, 3000]

  senses = Senses { roll: :starboard_up, pitch: :bow_down, yaw: :bow_port }
  expect Conventions { ..down_positive, senses }.numbers(pose).angles == [-1000, -2000, -3000]
  expect Conventions { ..down_positive, angle_unit: :rad }.numbers(pose).angles == [17, 35, 52]

  // Turning to starboard and then raising the bow is the same as rolling first, and then turning.
  roll_first = Conventions { ..down_positive, order: :roll_pitch_yaw }
  expect roll_first.numbers(tilted([0.0, 30.0, 90.0])).angles == [-30_000, 0, 90_000]
}

test "no angle is written as -180 or 360" {
  compass = Conventions { ..down_positive, yaw_range: :compass }
  expect compass.numbers(tilted([-1.0, 0.0, -1.0])).angles == [-1000, 0, 359_000]
  expect compass.numbers(tilted([0.0, 0.0, -0.0004])).angles == [0, 0, 0]
  expect compass.numbers(tilted([0.0, 0.0, -0.0006])).angles == [0, 0, 359_999]
  expect down_positive.numbers(tilted([-180.0, 0.0, -179.9996])).angles == [180_000, 0, 180_000]
}

// Eighths of a turn reach each end of each angle's range, and the right angles between.
test "a tilt has one set of numbers, however it's described" (system: Conventions, turns: [u8; 3]) {
  [roll, pitch, yaw] = map_three(turns, turn => F64(turn % 8) * 45.0)
  numbers = system.numbers(tilted([roll, pitch, yaw]))
  for same in [
    [roll - 360.0, pitch, yaw],
    [roll, pitch - 360.0, yaw],
    [roll, pitch, yaw - 360.0],
    [roll - 180.0, 180.0 - pitch, yaw - 180.0],
  ] {
    expect system.numbers(tilted(same)) == numbers
  }

  // In whole radians, -3 is also the nearest to -145 degrees.
  if system.angle_unit == :rad and system.angle_places == 0 { return }
  half_turn = geometry.nearest(system.steps_per_turn() / 2.0)
  expect not numbers.angles.has(-half_turn) and not numbers.angles.has(2 * half_turn)
}

test "any system's numbers convert back within rounding" (
  system: Conventions,
  place: [i32; 3],
  turns: [i16; 3],
  is_square: Bool,
) {
  degrees =
    map_three(turns, turn => if is_square { F64(turn % 4) * 90.0 } else { F64(turn) / 91.7 })
  at = Offset { forward: Int(place[0]) * 50, starboard: Int(place[1]) * 50, down: place[2] }
  pose = Pose { ..tilted(degrees), at }
  back = round_trip(system, pose)
  expect Direction.all.all(way => 2 * back.at.minus(pose.at).along(way) <= system.length_step())
  expect geometry.degrees_between(back.tilt, pose.tilt)
    <= 1.5 * 360.0 / system.steps_per_turn() + geometry.negligible_degrees
  expect system.is_rounding_of(system.numbers(pose), pose)
}

test "more than rounding is noticed" {
  zeros = Numbers { lengths: [0; 3], angles: [0; 3] }
  expect not down_positive.is_rounding_of(zeros, Pose { at: Offset { down: 500_001 } })
  expect not down_positive.is_rounding_of(zeros, Pose { at: Offset { down: -500_001 } })
  expect not down_positive.is_rounding_of(zeros, tilted([0.0016, 0.0, 0.0]))
  expect not down_positive.is_rounding_of(zeros, tilted([0.0, 0.0, -0.00051]))
  expect down_positive.is_rounding_of(zeros, tilted([0.0005, -0.0005, 0.0005]))
}

test "any one number that's a digit off is noticed" (system: Conventions, turns: [i8; 3]) {
  // These stay within a right angle, where a tilt has only one set of angles.
  angles = map_three(turns, turn => geometry.nearest(F64(turn) / 600.0 * system.steps_per_turn()))
  exact = Numbers { lengths: [7, -8, 9], angles }
  pose = system.pose(exact)
  expect system.is_rounding_of(exact, pose)
  for at in 0..3 {
    for change in [-1, 1] {
      var longer = copy exact, turned = copy exact
      longer.lengths[at] += change
      turned.angles[at] += change
      expect not system.is_rounding_of(longer, pose)
      expect not system.is_rounding_of(turned, pose)
    }
  }
}

test "at a right angle, a yaw and the roll that does the same are the same tilt" {
  numbers = Numbers { lengths: [0; 3], angles: [10_000, 90_000, 40_000] }
  expect down_positive.is_rounding_of(numbers, tilted([0.0, 90.0, 30.0]))
  expect not down_positive.is_rounding_of(numbers, tilted([0.0, 90.0, 30.001]))
}

// Each angle starts within 77 degrees, and a correction may double that.
test "a correction adds to each angle as its system writes it" (
  system: Conventions,
  turns: [i8; 3],
  changes: [i8; 3],
) {
  [angles, digits] = [turns, changes].map(three => {
    map_three(three, turn => geometry.nearest(F64(turn) / 600.0 * system.steps_per_turn()))
  }) else panic("there are two")

  before = system.pose(Numbers { lengths: [0; 3], angles })
  corrections = map_three(digits, count => F64(count) / system.steps_per_turn() * tau)
  sums = map_three([0, 1, 2], at => angles[at] + digits[at])
  middle = F64(sums[Int(system.order.turns[1])]) / system.steps_per_turn() * 360.0
  if middle.abs() > 89.000_000_001 {
    expect system.corrected(before.tilt, corrections) fails TooSteep.after
    return
  }

  expected = system.pose(Numbers { lengths: [0; 3], angles: sums })
  expect geometry.degrees_between(system.corrected(before.tilt, corrections), expected.tilt) < 1e-9
}

test "a correction follows its system's senses, and may pass the end of an angle's range" {
  senses = Senses { roll: :starboard_up, pitch: :bow_up, yaw: :bow_port }
  system = Conventions { ..down_positive, senses, yaw_range: :compass }
  before = tilted([-179.9, 2.0, 0.2])
  expect system.numbers(before).angles == [179_900, 2000, 359_800]

  tilt = system.corrected(before.tilt, map_three([0.3, -0.4, 0.5], angle => angle.to_radians()))
  expect system.numbers(Pose { tilt }).angles == [-179_800, 1600, 300]
}

test "the middle turn may reach 89 degrees, before and after a correction, and no further" {
  order = each(Order.all)
  sign = each(1.0, -1.0)
  (start, change, refusal) = each(
    (89.0, -1.0, ""),
    (88.0, 1.0, ""),
    (89.0, -178.0, ""),
    (0.0, 359.5, ""),
    (89.000_001, -1.0, "before"),
    (90.0, -5.0, "before"),
    (88.0, 1.000_001, "after"),
    (88.0, 4.0, "after"),
    (0.0, 180.0, "after"),
  )
  var radians = [2.0; 3], corrections = [1.0; 3]
  radians[Int(order.turns[1])] = (sign * start).to_radians()
  corrections[Int(order.turns[1])] = (sign * change).to_radians()
  _ = Conventions { ..down_positive, order }.corrected(order.tilt(radians), corrections) catch e {
    expect e.name == refusal
    return
  }

  expect refusal == ""
}
