// Places and tilts in the one frame that the program works in: x is forward, y is starboard and z
// is down. Lengths are whole nanometers, so that sums of measurements are exact, and a mount that
// slides can't change the last digit of an entry whose ends moved together.
import vectors
import extra/space

pub type Axis = Int where 0 <= it <= 2

pub table Direction | axis: Axis | is_positive: Bool {
  forward           | 0          | true
  aft               | 0          | false
  starboard         | 1          | true
  port              | 1          | false
  down              | 2          | true
  up                | 2          | false
}

// Up to five places, the last digit is a whole number of nanometers in every unit.
pub type LengthPlaces = Int where 0 <= it <= 5

pub table LengthUnit | nanometers: Int | usual_places: LengthPlaces {
  m                  | 1_000_000_000   | 3
  cm                 | 10_000_000      | 1
  mm                 | 1_000_000       | 0
  ft                 | 304_800_000     | 3
  inch               | 25_400_000      | 2
}

// Ten kilometers. Far larger than any ship, and small enough that a float holds every nanometer.
pub const max_length = 10_000_000_000_000

// In nanometers.
pub data Offset { forward: Int = 0, starboard: Int = 0, down: Int = 0 }

pub fn Offset.toward(direction: Direction, length: Int) -> Offset {
  match direction {
    :forward => Offset { forward: length }
    :aft => Offset { forward: -length }
    :starboard => Offset { starboard: length }
    :port => Offset { starboard: -length }
    :down => Offset { down: length }
    :up => Offset { down: -length }
  }
}

pub fn Offset.along(self, direction: Direction) -> Int {
  match direction {
    :forward => @forward
    :aft => -@forward
    :starboard => @starboard
    :port => -@starboard
    :down => @down
    :up => -@down
  }
}

pub fn Offset.plus(self, other: Offset) -> Offset {
  Offset {
    forward: @forward + other.forward,
    starboard: @starboard + other.starboard,
    down: @down + other.down,
  }
}

pub fn Offset.minus(self, other: Offset) -> Offset {
  Offset {
    forward: @forward - other.forward,
    starboard: @starboard - other.starboard,
    down: @down - other.down,
  }
}

pub fn Offset.vector(self) -> vectors.Vec3<F64> {
  vectors.vec3(F64(@forward), F64(@starboard), F64(@down))
}

pub fn Offset.distance(self, other: Offset) -> F64 { @minus(other).vector().length() }

pub fn Offset.turned(self, tilt: Tilt) -> Offset {
  turned = tilt.rotate(@vector())
  Offset { forward: nearest(turned.x), starboard: nearest(turned.y), down: nearest(turned.z) }
}

pub fn nearest(number: F64) -> Int {
  number.round().to_int() else panic("lengths and angles are limited where they're read")
}

pub type Tilt = space.Quat<F64>

pub fn level() -> Tilt { space.Quat.identity<F64>() }

// The three turns, about the forward, starboard and down axes.
pub type Turn = roll | pitch | yaw

// Which way a turn goes. The positive ones are right-handed about their axis.
pub table Sense | word: Str       | turn: Turn | is_positive: Bool {
  port_up       | "port-up"       | :roll      | true
  starboard_up  | "starboard-up"  | :roll      | false
  bow_up        | "bow-up"        | :pitch     | true
  bow_down      | "bow-down"      | :pitch     | false
  bow_starboard | "bow-starboard" | :yaw       | true
  bow_port      | "bow-port"      | :yaw       | false
}

// The order of the turns. Each is about the sensor's own axis, where the earlier ones left it.
pub table Order  | turns: [Turn; 3]      | euler: space.EulerOrder {
  yaw_pitch_roll | [:yaw, :pitch, :roll] | :zyx
  yaw_roll_pitch | [:yaw, :roll, :pitch] | :zxy
  pitch_yaw_roll | [:pitch, :yaw, :roll] | :yzx
  pitch_roll_yaw | [:pitch, :roll, :yaw] | :yxz
  roll_yaw_pitch | [:roll, :yaw, :pitch] | :xzy
  roll_pitch_yaw | [:roll, :pitch, :yaw] | :xyz
}

// `radians` holds the roll, the pitch and the yaw, whatever the order.
pub fn Order.tilt(self, radians: [F64; 3]) -> Tilt {
  [first, second, third] = @turns
  space.Quat.from_euler(@euler, radians[Int(first)], radians[Int(second)], radians[Int(third)])
}

// Undoes `tilt`.
pub fn Order.radians(self, tilt: Tilt) -> [F64; 3] {
  (first, second, third) = tilt.to_euler(@euler)
  var radians = [0.0; 3]
  for at, angle in [first, second, third] { radians[Int(@turns[at])] = angle }
  radians
}

// Far above the error of floating point, and far below what any instrument can measure.
pub const negligible_degrees = 1e-9
pub const negligible_length = 100.0

// The one turn that takes the first tilt to the second.
pub fn degrees_between(first: Tilt, second: Tilt) -> F64 {
  first.inverse().times(second).to_rotation_vector().length().to_degrees()
}

// That turn as its axis, in the ship's frame, times its radians.
pub fn turn_between(first: Tilt, second: Tilt) -> vectors.Vec3<F64> {
  second.times(first.inverse()).to_rotation_vector()
}

// Where something is, and how it's tilted.
pub data Pose { at: Offset = Offset {}, tilt: Tilt = level() }

// Whether a measurement runs along the ship's axes, or those of the point that it starts from.
pub table Axes | word: Str {
  ship         | "ship-axes"
  own          | "own-axes"
}

pub fn Axes.from_word(word: Str) -> Axes? { Axes.all.first_where(axes => axes.word == word) }

// Returns where a measurement that starts here ends.
pub fn Pose.follow(self, measured: Pose, axes: Axes) -> Pose {
  match axes {
    :ship => Pose { at: @at.plus(measured.at), tilt: measured.tilt }
    :own => Pose { at: @at.plus(measured.at.turned(@tilt)), tilt: @tilt.times(measured.tilt) }
  }
}

// Returns the measurement from here to `target`. It undoes `follow`.
pub fn Pose.measure(self, target: Pose, axes: Axes) -> Pose {
  apart = target.at.minus(@at)
  back = @tilt.inverse()
  match axes {
    :ship => Pose { at: apart, tilt: target.tilt }
    :own => Pose { at: apart.turned(back), tilt: back.times(target.tilt) }
  }
}

pub fn Pose.swung(self, pivot: Offset, swing: Tilt) -> Pose {
  Pose { at: pivot.plus(@at.minus(pivot).turned(swing)), tilt: swing.times(@tilt) }
}
