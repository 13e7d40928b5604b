import ./helpers { complaint }

test "a survey names its ship and its reference, once each" {
  expect read("reference a\nship R/V Sea Tern").ship == "R/V Sea Tern"
  expect read("") fails Mistake { line: none, message: "a survey needs a line 'ship NAME'" }
  expect read("ship A") fails Mistake {
    line: none,
    message: "a survey needs a line 'reference NAME'",
  }

  expect complaint("reference other") == "1: reference is given twice"
  expect complaint("sensr a").starts_with("1: 'sensr' isn't one of ship, reference, point, sensor")
}

test "a point has one name and one measurement" {
  expect complaint("point a from ref 1 m up\nsensor A from ref 1 m up")
    == "2: there's already a point named A, on line 3"
  expect complaint("point a 1 m up") == "1: expected 'from', but found '1'"
  expect complaint("point a from ref") == "1: expected a length or an angle, but found nothing"
}

test "a measurement from a tilted point has to say whose axes it's in" {
  tilted = "point a from ref 1 deg bow-up\npoint b from a own-axes 1 m up\n"
  from = each("a", "b")
  expect complaint("{tilted}point c from {from} 1 m up")
    == "3: {from} may be tilted, so say whether this is in ship-axes or own-axes"
  expect complaint("{tilted}point c from {from} 1 m up ship-axes") == "accepted"
}
