import ./helpers { complaint, id_of, millimeters, surveyed }

test "measurements chain, in whatever order they're listed" {
  (survey, layout) = surveyed("""
    sensor c from b 1 m aft, 250 mm down
    point b from a 2 m port
    point a from ref 10 m forward, 3 m up
    """)
  expect layout.pose(id_of(survey, "c")).at == millimeters(9000, -2000, -2750)
}

test "own axes carry a point's tilt along, and the ship's axes don't" {
  (survey, layout) = surveyed("""
    point plate from ref 1 m down, 90 deg bow-starboard
    sensor along from plate own-axes 2 m forward, 90 deg bow-up
    sensor tip from along own-axes 3 m forward
    sensor square from plate ship-axes 2 m forward
    """)
  expect layout.pose(id_of(survey, "along")).at == millimeters(0, 2000, 1000)
  expect layout.pose(id_of(survey, "tip")).at == millimeters(0, 2000, -2000)
  expect layout.pose(id_of(survey, "square")) == Pose { at: millimeters(2000, 0, 1000) }
}

test "a point has to be tied to the reference, and near it" {
  expect complaint("point a from b 1 m up\npoint b from a 1 m down")
    == "1: a needs b needs a, so none of them is tied to the reference"
  expect complaint("point a from ref 9000 m aft\npoint b from a 1001 m aft")
    == "2: b is over 10 km from the reference"
}
