import ./helpers { complaint, millimeters, surveyed }

test "a survey names its ship and its reference, once each" {
  expect read("reference a\nship R/V Sea Tern").ship == "R/V Sea Tern"
  expect read("") fails Mistake { line: none, message: "a survey needs a line 'ship NAME'" }
  expect read("ship A") fails Mistake {
    line: none,
    message: "a survey needs a line 'reference NAME'",
  }

  expect complaint("reference other") == "1: reference is given twice"
  expect complaint("sensr a").starts_with("1: 'sensr' isn't one of ship, reference, point, sensor")
}

test "a point has one name and one measurement" {
  expect complaint("point a from ref 1 m up\nsensor A from ref 1 m up")
    == "2: there's already a point named A, on line 3. A second route to it starts with 'check'"
  expect complaint("point a 1 m up") == "1: expected 'from', but found '1'"
  expect complaint("point a from ref") == "1: expected a length or an angle, but found nothing"
}

test "a measurement from a tilted point has to say whose axes it's in" {
  tilted = "point a from ref 1 deg bow-up\npoint b from a own-axes 1 m up\n"
  from = each("a", "b")
  expect complaint("{tilted}point c from {from} 1 m up")
    == "3: {from} may be tilted, so say whether this is in ship-axes or own-axes"
  expect complaint("{tilted}point c from {from} 1 m up ship-axes") == "accepted"
}

test "a mount that can't move as described is refused" {
  expect complaint("mount k position in") == "1: a mount needs at least two positions"
  expect complaint("mount k position in position out 0 m down")
    == "1: say how far k moves to reach out"
  expect complaint("mount k position in 1 m down")
    == "1: the others are measured from the first position, so it can't move"
  expect complaint("mount k position in position out 5 deg bow-up")
    == "1: k swings, so it needs 'pivot POINT' after its name"
  expect complaint("mount hull") == "1: a mount can't be named hull"
}

test "what's on a mount is never guessed" {
  keel = "mount k position in position out 1 m down\n"
  expect complaint(keel) == "1: no point or sensor is 'on k'"

  with_plate = keel + "point plate from ref 1 m down on k\n"
  expect complaint(with_plate + "sensor a from plate 1 m aft")
    == "3: plate is on k, so say whether this is 'on k' or 'on hull'"
  expect complaint(with_plate + "sensor a from ref 1 m aft with k down")
    == "3: expected a position of k, but found 'down'"

  pole = "mount p pivot plate position in position out 9 deg bow-up\nsensor a from ref 1 m up on p"
  expect complaint(with_plate + pole) == "3: a pivot can't be on another mount"
}

// The mounts that a statement mentions, by `with` or by where it starts, are the ones in doubt.
test "a point rides on what it says, and may only leave that out if it mentions no mount" {
  keyword = each("point", "sensor")
  (from, start_mount) = each(("ref", ""), ("on-keel", "keel"), ("on-pole", "pole"))
  keel = each("", "with keel in", "with keel out")
  pole = each("", "with pole in", "with pole out")
  on = each("", "on hull", "on keel", "on pole")
  text = """
    {keyword} new from {from} {keel} ship-axes
      1 m aft {on} {pole}
    mount keel position in position out 1 m down
    mount pole pivot ref position in position out 90 deg bow-up
    point on-keel from ref 1 m down on keel
    point on-pole from ref 1 m port on pole
    """
  in_doubt = ["keel", "pole"].filter(mount => "{start_mount} {keel} {pole}".contains(mount))
  if on == "" and not in_doubt.is_empty() {
    said = complaint(text)
    expect said.starts_with("1: ") and said.contains("'on hull'")
    expect ["keel", "pole"].filter(mount => said.contains("'on {mount}'")) == in_doubt
  } else {
    (survey, _) = surveyed(text)
    expect survey.points[1].mount == ["on keel", "on pole"].find(on)
  }
}

test "a system needs an origin, and something to measure" {
  system = "system s axes port aft up, positive port-up bow-up bow-port"
  expect complaint("{system} origin ref") == "1: this system needs a line such as 'entry POINT'"
  expect complaint("{system} entry ref") == "1: this system needs a line such as 'origin POINT'"
  expect complaint("sensor mru from ref 1 deg bow-up\n{system}\n origin mru")
    == "3: mru may be tilted, so say whether this is in ship-axes or own-axes"
}

test "a check needs a tolerance and two points" {
  expect complaint("point a from ref 1 m up\ncheck a from ref 1 m up")
    == "2: a check needs a line such as 'tolerance 5 mm, 0.05 deg'"
  expect complaint("tolerance 5 mm").starts_with("1: a tolerance is a length and then an angle")
  expect complaint("tolerance -5 mm 1 deg") == "1: a tolerance can't be negative"
  expect complaint("check ref from ref 1 m up") == "1: a check has to start from another point"
}

test "a hull is a box around the reference" {
  sides = "hull 3 m forward, 2 m aft, 1 m port, 4 m starboard, 5 m up"
  expect surveyed("{sides}, 6 m down").0.hull
    == Hull { least: millimeters(-2000, -1000, -5000), most: millimeters(3000, 4000, 6000) }
  expect complaint(sides).starts_with("1: a hull has one length each for")
  expect complaint("{sides}, -5 m down")
    == "1: a hull's length, beam and depth have to be above zero"
}

test "a ship's name can't break a drawing" {
  expect read("reference a\nship {each("", "a\u{1}b", "a\u{ffff}")}") fails Mistake { line: 2, .. }
}

test "the ship's name doesn't swallow a statement that's indented by mistake" {
  expect read("reference a\nship Tern\n  sensor b from a 1 m up") fails Mistake {
    line: 3,
    message: "expected the end of this ship, but found 'sensor'",
  }
}
