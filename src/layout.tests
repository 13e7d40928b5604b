import ./helpers { complaint, id_of, millimeters, surveyed }

test "measurements chain, in whatever order they're listed" {
  (survey, layout) = surveyed("""
    sensor c from b 1 m aft, 250 mm down
    point b from a 2 m port
    point a from ref 10 m forward, 3 m up
    """)
  expect layout.at_rest(id_of(survey, "c")).at == millimeters(9000, -2000, -2750)
}

test "own axes carry a point's tilt along, and the ship's axes don't" {
  (survey, layout) = surveyed("""
    point plate from ref 1 m down, 90 deg bow-starboard
    sensor along from plate own-axes 2 m forward, 90 deg bow-up
    sensor tip from along own-axes 3 m forward
    sensor square from plate ship-axes 2 m forward
    """)
  expect layout.at_rest(id_of(survey, "along")).at == millimeters(0, 2000, 1000)
  expect layout.at_rest(id_of(survey, "tip")).at == millimeters(0, 2000, -2000)
  expect layout.at_rest(id_of(survey, "square")) == Pose { at: millimeters(2000, 0, 1000) }
}

test "a point has to be tied to the reference, and near it" {
  expect complaint("point a from b 1 m up\npoint b from a 1 m down")
    == "1: a needs b needs a, so none of them is tied to the reference"
  expect complaint("point a from ref 9000 m aft\npoint b from a 1001 m aft")
    == "2: b is over 10 km from the reference"
}

const keel = "mount keel position flush position lowered 3 m down\n"

test "what's on a mount moves with it, wherever it was measured from" {
  (survey, layout) = surveyed(
    keel + """
      sensor adcp from ref 5 m down on keel
      sensor sounder from ref 8 m down, 1 m aft on keel with keel lowered
      point mark from adcp 1 m up on hull with keel lowered
      """
  )
  heights = ["adcp", "sounder", "mark"].map(name => {
    [0, 1].map(position => layout.pose(id_of(survey, name), [position]).at.down / 1_000_000_000)
  })

  expect heights == [[5, 8], [5, 8], [7, 7]]
}

test "a pole swings about its pivot, and may be surveyed in either position" {
  measured = each(
    "5 m aft, 7 m starboard, 90 deg bow-down",
    "1 m aft, 7 m starboard, 4.5 m down with pole deployed",
  )
  (survey, layout) = surveyed("""
    sensor usbl from ref on pole {measured}
    mount pole pivot hinge
      position stowed
      position deployed 90 deg bow-up, 0.5 m down
    point hinge from ref 1 m aft, 7 m starboard
    """)
  usbl = id_of(survey, "usbl")
  expect layout.pose(usbl, [0]).at == millimeters(-5000, 7000, 0)
  expect layout.pose(usbl, [1]).at == millimeters(-1000, 7000, 4500)
  expect geometry.degrees_between(layout.pose(usbl, [1]).tilt, geometry.level()) < 1e-9
}

test "what's measured from a swung pole waits for the pivot, wherever that's listed" {
  (survey, layout) = surveyed("""
    sensor usbl from ref 5 m aft on pole
    point mark from usbl ship-axes 1 m port on hull with pole deployed
    mount pole pivot hinge position stowed position deployed 90 deg bow-up
    point hinge from ref 1 m aft
    """)
  expect layout.at_rest(id_of(survey, "mark")).at == millimeters(-1000, -1000, 4000)
}
