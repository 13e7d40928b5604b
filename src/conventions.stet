// How one onboard system writes a place and a tilt, and the conversions to and from its numbers.
import math { tau }
import ./geometry { Direction, LengthPlaces, LengthUnit, Offset, Order, Pose, Sense, Tilt, Turn }

// Which way x, y and z point. They may be left-handed.
pub data Directions { x: Direction, y: Direction, z: Direction }
  where x.axis != y.axis and x.axis != z.axis and y.axis != z.axis

pub type AnglePlaces = Int where 0 <= it <= 9

pub table AngleUnit | full_turn: F64 | usual_places: AnglePlaces {
  deg               | 360.0          | 3
  rad               | tau            | 5
}

// From -180 to 180 degrees, or from 0 to 360.
pub type YawRange = signed | compass

pub data Conventions {
  directions: Directions,
  length_unit: LengthUnit = :m,
  length_places: LengthPlaces = 3,
  angle_unit: AngleUnit = :deg,
  angle_places: AnglePlaces = 3,
  // Which way is positive for roll, pitch and yaw.
  senses: Senses,
  order: Order = :yaw_pitch_roll,
  yaw_range: YawRange = :signed,
}

pub data Senses { roll: Sense, pitch: Sense, yaw: Sense }
  where roll.turn == :roll and pitch.turn == :pitch and yaw.turn == :yaw

pub fn Senses.of(self, turn: Turn) -> Sense {
  match turn {
    :roll => @roll
    :pitch => @pitch
    :yaw => @yaw
  }
}

// What a system is told about one sensor: x, y and z, and then roll, pitch and yaw. Each counts in
// its last decimal place, so 1.250 is 1250.
pub data Numbers { lengths: [Int; 3], angles: [Int; 3] }

pub fn Conventions.numbers(self, pose: Pose) -> Numbers {
  claim is_nearest(result.lengths[0], @length_step(), pose.at.along(@directions.x))
  claim is_nearest(result.lengths[1], @length_step(), pose.at.along(@directions.y))
  claim is_nearest(result.lengths[2], @length_step(), pose.at.along(@directions.z))

  Numbers { lengths: @lengths(pose.at), angles: @angles(pose.tilt) }
}

pub fn Conventions.pose(self, numbers: Numbers) -> Pose {
  claim result.at.along(@directions.x) == numbers.lengths[0] * @length_step()
  claim result.at.along(@directions.y) == numbers.lengths[1] * @length_step()
  claim result.at.along(@directions.z) == numbers.lengths[2] * @length_step()

  Pose { at: @offset(numbers.lengths), tilt: @tilt(numbers.angles) }
}

// The nanometers that a length's last digit stands for.
pub fn Conventions.length_step(self) -> Int {
  claim result > 0 and result * 10.pow(@length_places) == @length_unit.nanometers

  @length_unit.nanometers / 10.pow(@length_places)
}

spec fn is_nearest(steps: Int, step: Int, length: Int) -> Bool {
  -step <= 2 * (steps * step - length) <= step
}

// Ties go away from zero, so that systems with opposite axes get opposite numbers.
pub fn steps_in(length: Int, step: Int) -> Int {
  require step > 0

  claim is_nearest(result, step, length)

  length.mul_div(1, step, :half_up) else panic("a quotient is no larger than what was divided")
}

fn Conventions.lengths(self, offset: Offset) -> [Int; 3] {
  step = @length_step()
  [
    steps_in(offset.along(@directions.x), step),
    steps_in(offset.along(@directions.y), step),
    steps_in(offset.along(@directions.z), step),
  ]
}

fn Conventions.offset(self, lengths: [Int; 3]) -> Offset {
  step = @length_step()
  Offset.toward(@directions.x, lengths[0] * step)
    .plus(Offset.toward(@directions.y, lengths[1] * step))
    .plus(Offset.toward(@directions.z, lengths[2] * step))
}

// How many of an angle's last digit make a full turn.
pub fn Conventions.steps_per_turn(self) -> F64 {
  @angle_unit.full_turn * F64(10.pow(@angle_places))
}

fn Conventions.signed(self, turn: Turn, angle: F64) -> F64 {
  if @senses.of(turn).is_positive { angle } else { -angle }
}

// The roll, the pitch and the yaw, counted in their last digit but not yet rounded.
fn Conventions.exact_angles(self, tilt: Tilt) -> [F64; 3] {
  var angles = @order.radians(tilt)
  for at, turn in Turn.all {
    angles[at] = @signed(turn, angles[at]) / tau * @steps_per_turn()
  }

  angles
}

fn Conventions.angles(self, tilt: Tilt) -> [Int; 3] {
  exact = @exact_angles(tilt)
  full_turn = @steps_per_turn()
  var angles = [0; 3]
  for at, turn in Turn.all {
    angles[at] = if turn == :yaw and @yaw_range == :compass {
      round_to_compass(exact[at], full_turn)
    } else {
      round_to_signed(exact[at], full_turn)
    }
  }

  angles
}

// An allowance for floating point, which holds about a ten-thousandth of the finest digit.
const negligible_digits = 0.001

// These choose the range after rounding, so that no angle is written as -180 or 360.
fn round_to_signed(steps: F64, full_turn: F64) -> Int {
  // In radians a half turn falls between two digits, so rounding may take it inside the range.
  wraps = min(steps.round(), steps - negligible_digits) <= -full_turn / 2.0
  geometry.nearest(if wraps { steps + full_turn } else { steps })
}

fn round_to_compass(steps: F64, full_turn: F64) -> Int {
  rounded = (if steps.round() < 0.0 { steps + full_turn } else { steps }).round()
  if rounded >= full_turn { 0 } else { geometry.nearest(rounded) }
}

fn Conventions.tilt(self, angles: [Int; 3]) -> Tilt {
  var radians = [0.0; 3]
  for at, turn in Turn.all {
    radians[at] = @signed(turn, F64(angles[at]) / @steps_per_turn() * tau)
  }

  @order.tilt(radians)
}

// Near a right angle, the first and last turns are about the same line, so a correction to one
// can't be told from a correction to the other.
pub const max_middle_degrees = 89

// The middle turn is beyond that.
pub type TooSteep = before | after

// Adds to a tilt's roll, pitch and yaw, in this system's senses and order, with no rounding.
pub fn Conventions.corrected(self, tilt: Tilt, corrections: [F64; 3]) -> Tilt {
  var radians = @order.radians(tilt)
  middle = Int(@order.turns[1])
  if is_too_steep(radians[middle]) { fail TooSteep.before }
  for at, turn in Turn.all { radians[at] += @signed(turn, corrections[at]) }
  if is_too_steep(radians[middle]) { fail TooSteep.after }
  @order.tilt(radians)
}

fn is_too_steep(radians: F64) -> Bool {
  degrees = radians.to_degrees().floor_mod(360.0)
  min(degrees, 360.0 - degrees) > F64(max_middle_degrees) + geometry.negligible_degrees
}

// Whether rounding could account for the difference between a system's numbers and a pose.
pub fn Conventions.is_rounding_of(self, numbers: Numbers, pose: Pose) -> Bool {
  claim result
    == (is_nearest(numbers.lengths[0], @length_step(), pose.at.along(@directions.x))
      and is_nearest(numbers.lengths[1], @length_step(), pose.at.along(@directions.y))
      and is_nearest(numbers.lengths[2], @length_step(), pose.at.along(@directions.z))
      and @are_rounded_angles(numbers.angles, pose.tilt))

  apart = @offset(numbers.lengths).minus(pose.at)
  2 * max(apart.forward.abs(), max(apart.starboard.abs(), apart.down.abs())) <= @length_step()
    and @are_rounded_angles(numbers.angles, pose.tilt)
}

const half_digit = 0.5 + negligible_digits

fn Conventions.are_rounded_angles(self, angles: [Int; 3], tilt: Tilt) -> Bool {
  full_turn = @steps_per_turn()
  digits_apart = geometry.degrees_between(@tilt(angles), tilt) / 360.0 * full_turn

  // Where the middle turn is near a right angle, very different angles give the same tilt.
  if digits_apart <= half_digit { return true }

  // Three roundings can add up to more than a digit, so each angle is also judged alone.
  for at, exact in @exact_angles(tilt) {
    ahead = (F64(angles[at]) - exact).floor_mod(full_turn)
    if min(ahead, full_turn - ahead) > half_digit { return false }
  }

  digits_apart <= 3.0 * half_digit
}

// Whatever a system's axes, unit and digits, its lengths convert back to within half a digit.
pub fn round_trip(system: Conventions, pose: Pose) -> Pose {
  claim 2 * (result.at.forward - pose.at.forward).abs() <= system.length_step()
  claim 2 * (result.at.starboard - pose.at.starboard).abs() <= system.length_step()
  claim 2 * (result.at.down - pose.at.down).abs() <= system.length_step()

  system.pose(system.numbers(pose))
}
