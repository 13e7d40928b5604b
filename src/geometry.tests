fn turned_by(sense: Sense, degrees: F64) -> Tilt {
  var radians = [0.0; 3]
  radians[Int(sense.turn)] = (if sense.is_positive { degrees } else { -degrees }).to_radians()
  Order.yaw_pitch_roll.tilt(radians)
}

test "each sense moves the side that it names" {
  bow = Offset.toward(:forward, 1000)
  expect Offset.toward(:port, 1000).turned(turned_by(:port_up, 90.0)).along(:up) == 1000
  expect Offset.toward(:starboard, 1000).turned(turned_by(:starboard_up, 90.0)).along(:up) == 1000
  expect bow.turned(turned_by(:bow_up, 30.0)) == Offset { forward: 866, down: -500 }
  expect bow.turned(turned_by(:bow_down, 30.0)) == Offset { forward: 866, down: 500 }
  expect bow.turned(turned_by(:bow_starboard, 30.0)) == Offset { forward: 866, starboard: 500 }
  expect bow.turned(turned_by(:bow_port, 30.0)) == Offset { forward: 866, starboard: -500 }
}

test "an order makes its turns one after another, about the turned axes" {
  order = each(Order.all)
  radians = [0.3, -0.7, 1.1]
  var expected = level()
  for turn in order.turns {
    var alone = [0.0; 3]
    alone[Int(turn)] = radians[Int(turn)]
    expected = expected.times(Order.yaw_pitch_roll.tilt(alone))
  }

  expect degrees_between(order.tilt(radians), expected) < 1e-12
}

test "angles give the tilt back, even at or near a right angle" {
  order = each(Order.all)
  var radians = [0.3, -0.7, 1.1]
  middle = each(90.0, -90.0) + each(0.0, 1e-10, -1e-8, 1e-6, -1e-4, 0.01, 45.0)
  radians[Int(order.turns[1])] = middle.to_radians()
  tilt = order.tilt(radians)
  expect degrees_between(order.tilt(order.radians(tilt)), tilt) < 1e-9
}

test "measuring undoes following" (start: [i32; 3], step: [i32; 3], turns: [i8; 6], axes: Axes) {
  radians = turns.map(turn => F64(turn) / 20.0)
  from = Pose {
    at: Offset { forward: start[0], starboard: start[1], down: start[2] },
    tilt: Order.yaw_pitch_roll.tilt([radians[0], radians[1], radians[2]]),
  }

  measured = Pose {
    at: Offset { forward: step[0], starboard: step[1], down: step[2] },
    tilt: Order.yaw_pitch_roll.tilt([radians[3], radians[4], radians[5]]),
  }

  found = from.measure(from.follow(measured, axes), axes)
  expect found.at.minus(measured.at).vector().length() < 2.0
  expect degrees_between(found.tilt, measured.tilt) < 1e-12
}
