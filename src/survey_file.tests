import ./helpers { complaint, id_of, millimeters, signs, surveyed }

test "a survey names its ship and its reference, once each" {
  expect read("reference a\nship R/V Sea Tern").ship == "R/V Sea Tern"
  expect read("") fails Mistake { line: none, message: "a survey needs a line 'ship NAME'" }
  expect read("ship A") fails Mistake {
    line: none,
    message: "a survey needs a line 'reference NAME'",
  }

  expect complaint("reference other") == "1: reference is given twice"
  expect complaint("sensr a").starts_with("1: 'sensr' isn't one of ship, reference, point, sensor")
}

test "a point has one name and one measurement" {
  expect complaint("point a from ref 1 m up\nsensor A from ref 1 m up")
    == "2: there's already a point named A, on line 3. A second route to it starts with 'check'"
  expect complaint("point a 1 m up") == "1: expected 'from', but found '1'"
  expect complaint("point a from ref") == "1: expected a length or an angle, but found nothing"
}

test "a mount that can't move as described is refused" {
  expect complaint("mount k position in") == "1: a mount needs at least two positions"
  expect complaint("mount k position in position out 0 m down")
    == "1: say how far k moves to reach out"
  expect complaint("mount k position in 1 m down")
    == "1: the others are measured from the first position, so it can't move"
  expect complaint("mount k position in position out 5 deg bow-up")
    == "1: k swings, so it needs 'pivot POINT' after its name"
  expect complaint("mount hull") == "1: a mount can't be named hull"
}

test "a system needs an origin, and something to measure" {
  system = "system s axes port aft up, positive port-up bow-up bow-port"
  expect complaint("{system} origin ref") == "1: this system needs a line such as 'entry POINT'"
  expect complaint("{system} entry ref") == "1: this system needs a line such as 'origin POINT'"
  expect complaint("sensor mru from ref 1 deg bow-up\n{system}\n origin mru")
    == "3: mru may be tilted, so say whether this is in ship-axes or own-axes"
}

test "a check needs a tolerance and two points" {
  expect complaint("point a from ref 1 m up\ncheck a from ref 1 m up")
    == "2: a check needs a line such as 'tolerance 5 mm, 0.05 deg'"
  expect complaint("tolerance 5 mm").starts_with("1: a tolerance is a length and then an angle")
  expect complaint("tolerance -5 mm 1 deg") == "1: a tolerance can't be negative"
  expect complaint("check ref from ref 1 m up") == "1: a check has to start from another point"
}

test "a hull is a box around the reference" {
  sides = "hull 3 m forward, 2 m aft, 1 m port, 4 m starboard, 5 m up"
  expect surveyed("{sides}, 6 m down").0.hull
    == Hull { least: millimeters(-2000, -1000, -5000), most: millimeters(3000, 4000, 6000) }
  expect complaint(sides).starts_with("1: a hull has one length each for")
  expect complaint("{sides}, -5 m down")
    == "1: a hull's length, beam and depth have to be above zero"
}

test "a ship's name can't break a drawing" {
  expect read("reference a\nship {each("", "a\u{1}b", "a\u{ffff}")}") fails Mistake { line: 2, .. }
}

test "the ship's name doesn't swallow a statement that's indented by mistake" {
  expect read("reference a\nship Tern\n  sensor b from a 1 m up") fails Mistake {
    line: 3,
    message: "expected the end of this ship, but found 'sensor'",
  }
}

// These go below the statements that are under test, which start on line 1.
const tested_ship = """

  point plate from ref 1 m down on hull
  sensor mru from ref 1 m aft on hull
  sensor gnss from mru 9 m up
  mount pole pivot ref position stowed position deployed 90 deg port-up
  sensor usbl from ref 9 m down on pole
  mount keel pivot ref position flush position lowered 2 m down
  sensor adcp from ref 5 m down on keel
  system nav origin ref, {signs}
  system motion origin mru own-axes, {signs}
  system towed origin usbl ship-axes, {signs}, entry mru, entry plate, entry gnss, entry gnss
  """

pub fn complaint_of(calibrations: Str) -> Text { complaint(calibrations + tested_ship) }

test "a calibration gives its corrections in any order and unit, and 'with' among them" {
  rest = each(
    "with pole deployed\n  roll 180 deg, yaw +0.5 rad",
    "yaw 0.5 rad with keel flush, pitch 0 deg, roll 180 deg with pole deployed",
  )
  (survey, _) = surveyed("calibration 2024-02-29 usbl in motion {rest}{tested_ship}")
  [found] = survey.calibrations else panic("there's one")
  expect "{found.date}" == "2024-02-29" and found.arrangement == [1, 0]
  expect found.entry == Entry { from: id_of(survey, "mru"), to: id_of(survey, "usbl"), axes: :own }
  expect found.corrections.map(angle => angle.to_fixed(6)) == ["3.141593", "0.000000", "0.500000"]
}

test "calibrations are put in order of date, and then stay in the file's" {
  (survey, _) = surveyed(
    """
      calibration 2027-01-01 mru in nav roll 1 deg
      calibration 2026-10-02 gnss in nav roll 1 deg
      calibration 2026-10-02 mru in nav roll 1 deg
      calibration 2026-09-30 adcp in nav roll 1 deg
      """
      + tested_ship
  )
  expect survey.calibrations.map(calibration => calibration.line - 2) == [4, 2, 3, 1]
}

test "a calibration's date is a real one" {
  date = each("2026-02-29", "2026-13-01", "2026-04-31", "2026-5-14", "20260514", "14/05/2026")
  expect complaint_of("calibration {date} mru in nav roll 1 deg")
    == "1: expected a real date, written YYYY-MM-DD, but found '{date}'"
}

test "a calibration corrects one sensor's one entry, in one to three angles" {
  (rest, said) = each(
    ("mast in nav roll 1 deg", "1: there's no point named mast"),
    ("plate in towed with pole stowed roll 1 deg", "1: plate isn't a sensor"),
    ("ref in nav roll 1 deg", "1: ref isn't a sensor"),
    ("mru nav roll 1 deg", "1: expected 'in', but found 'nav'"),
    ("mru in radar roll 1 deg", "1: there's no system named radar"),
    ("mru in nav\n with pole stowed", "1: this calibration needs a line such as 'roll 0.15 deg'"),
    ("mru in nav roll 1 deg\n yaw 1 deg, roll 1 deg", "2: the roll is given twice"),
    ("mru in nav pitch 1 m", "1: a correction is an angle, as in 'pitch -0.3 deg'"),
    ("mru in nav yaw", "1: a correction is an angle, as in 'yaw -0.3 deg'"),
    ("mru in nav yaw 361 deg", "1: an angle can't be over a full turn"),
    ("mru in nav 1 deg port-up", "1: expected roll, pitch, yaw or 'with', but found '1'"),
    (
      "adcp in towed yaw 1 deg",
      "1: a calibration needs exactly one entry to adcp, and towed has 0",
    ),
    (
      "gnss in towed yaw 1 deg",
      "1: a calibration needs exactly one entry to gnss, and towed has 2",
    ),
    (
      "mru in motion yaw 1 deg",
      "1: the entry to mru is in its own axes, so it can't show a correction",
    ),
  )
  expect complaint_of("calibration 2026-05-14 {rest}") == said
}
