// A system's conventions in words. A survey and the top of a settings file use the same ones.
import ./conventions { AnglePlaces, AngleUnit, Conventions, Directions, Senses, YawRange }
import ./geometry { LengthPlaces, LengthUnit, Order, Turn }
import ./statements { Statement }

pub fn lines(conventions: Conventions) -> List<Text> {
  Directions { x, y, z } = conventions.directions
  [
    "axes {x.name} {y.name} {z.name}",
    "lengths {conventions.length_unit.name} {conventions.length_places} places",
    "angles {conventions.angle_unit.name} {conventions.angle_places} places",
    "positive {Turn.all.map(turn => conventions.senses.of(turn).word).join(" ")}",
    "order {conventions.order.turns.map(turn => turn.name).join(" ")}",
    "yaw {conventions.yaw_range.name}",
  ]
}

// The conventions that have been given so far.
pub data Draft {
  directions: Directions? = none,
  lengths: (LengthUnit, LengthPlaces)? = none,
  angles: (AngleUnit, AnglePlaces)? = none,
  senses: Senses? = none,
  order: Order? = none,
  yaw_range: YawRange? = none,
}

// Reads one more convention, if one is next.
pub fn Draft.accept(edit self, edit statement: Statement) -> Bool {
  if statement.accept("axes") {
    directions = read_directions(edit statement)
    statement.set_once(edit @directions, "'axes'", directions)
  } else if statement.accept("lengths") {
    unit = statement.read_as("m, cm, mm, ft or inch", LengthUnit.from_name)
    places = LengthPlaces.of(accept_places(edit statement) else unit.usual_places)
      else fail statement.mistake("a length has 0 to 5 places")
    statement.set_once(edit @lengths, "'lengths'", (unit, places))
  } else if statement.accept("angles") {
    unit = statement.read_as("deg or rad", AngleUnit.from_name)
    places = AnglePlaces.of(accept_places(edit statement) else unit.usual_places)
      else fail statement.mistake("an angle has 0 to 9 places")
    statement.set_once(edit @angles, "'angles'", (unit, places))
  } else if statement.accept("positive") {
    senses = read_senses(edit statement)
    statement.set_once(edit @senses, "'positive'", senses)
  } else if statement.accept("order") {
    order = read_order(edit statement)
    statement.set_once(edit @order, "'order'", order)
  } else if statement.accept("yaw") {
    range = statement.read_as("signed or compass", YawRange.from_name)
    statement.set_once(edit @yaw_range, "'yaw'", range)
  } else {
    return false
  }

  true
}

// Signs are what systems disagree on, so those have no defaults.
pub fn Draft.finish(self, statement: Statement) -> Conventions {
  (length_unit, length_places) = @lengths else (LengthUnit.m, LengthUnit.m.usual_places)
  (angle_unit, angle_places) = @angles else (AngleUnit.deg, AngleUnit.deg.usual_places)
  Conventions {
    directions: @directions else fail statement.lacks("axes forward starboard down"),
    length_unit,
    length_places,
    angle_unit,
    angle_places,
    senses: @senses else fail statement.lacks("positive port-up bow-up bow-starboard"),
    order: @order else :yaw_pitch_roll,
    yaw_range: @yaw_range else :signed,
  }
}

fn read_directions(edit statement: Statement) -> Directions {
  x = statement.read_direction()
  y = statement.read_direction()
  z = statement.read_direction()
  if x.axis == y.axis or x.axis == z.axis or y.axis == z.axis {
    fail statement.mistake("x, y and z have to be at right angles to each other")
  }

  Directions { x, y, z }
}

fn accept_places(edit statement: Statement) -> Int? {
  places = try statement.accept_as(word => word.to_int())
  if not (statement.accept("places") or statement.accept("place")) {
    fail statement.expected("'places'")
  }

  places
}

fn read_senses(edit statement: Statement) -> Senses {
  roll = statement.read_sense()
  pitch = statement.read_sense()
  yaw = statement.read_sense()
  if roll.turn != :roll or pitch.turn != :pitch or yaw.turn != :yaw {
    fail statement.mistake("'positive' takes a way to roll, a way to pitch and then a way to yaw")
  }

  Senses { roll, pitch, yaw }
}

fn read_order(edit statement: Statement) -> Order {
  var turns = [Turn.roll; 3]
  for edit turn in turns {
    turn = statement.read_as("roll, pitch or yaw", Turn.from_name)
  }

  Order.all.first_where(order => order.turns == turns)
    else fail statement.mistake("'order' takes roll, pitch and yaw once each")
}
