import ./helpers { complaint, signs, surveyed }
import ./survey_file { complaint_of }

test "a measurement from a tilted point has to say whose axes it's in" {
  tilted = "point a from ref 1 deg bow-up\npoint b from a own-axes 1 m up\n"
  from = each("a", "b")
  expect complaint("{tilted}point c from {from} 1 m up")
    == "3: {from} may be tilted, so say whether this is in ship-axes or own-axes"
  expect complaint("{tilted}point c from {from} 1 m up ship-axes") == "accepted"
}

test "what's on a mount is never guessed" {
  keel = "mount k position in position out 1 m down\n"
  expect complaint(keel) == "1: no point or sensor is 'on k'"

  with_plate = keel + "point plate from ref 1 m down on k\n"
  expect complaint(with_plate + "sensor a from plate 1 m aft")
    == "3: plate is on k, so say whether this is 'on k' or 'on hull'"
  expect complaint(with_plate + "sensor a from ref 1 m aft with k down")
    == "3: expected a position of k, but found 'down'"

  pole = "mount p pivot plate position in position out 9 deg bow-up\nsensor a from ref 1 m up on p"
  expect complaint(with_plate + pole) == "3: a pivot can't be on another mount"
}

// The mounts that a statement mentions, by `with` or by where it starts, are the ones in doubt. It
// may start on a mount, or at the pivot of one or of both. The keel only slides, even with a pivot.
test "a point rides on what it says, and may only leave that out if it mentions no mount" {
  keyword = each("point", "sensor")
  (from, start_mount) = each(("ref", ""), ("hinge", ""), ("on-keel", "keel"), ("on-pole", "pole"))
  keel_pivot = each("", "pivot ref", "pivot hinge")
  pole_pivot = each("pivot ref", "pivot hinge", "pivot on-pole")
  keel = each("", "with keel in", "with keel out")
  pole = each("", "with pole in", "with pole out")
  on = each("", "on hull", "on keel", "on pole")
  text = """
    {keyword} new from {from} {keel} ship-axes
      1 m aft {on} {pole}
    mount keel {keel_pivot} position in position out 1 m down
    mount pole {pole_pivot} position in position out 90 deg bow-up
    point hinge from ref 1 m aft on hull
    point on-keel from ref 1 m down on keel
    point on-pole from ref 1 m port on pole
    """
  in_doubt = ["keel", "pole"].filter(mount => {
    "{start_mount} {keel} {pole}".contains(mount) or text.contains("mount {mount} pivot {from} ")
  })

  if on == "" and not in_doubt.is_empty() {
    said = complaint(text)
    expect said.starts_with("1: ") and said.contains("'on hull'")
    expect ["keel", "pole"].filter(mount => said.contains("'on {mount}'")) == in_doubt
  } else {
    (survey, _) = surveyed(text)
    expect survey.points[1].mount == ["on keel", "on pole"].find(on)
  }
}

test "a calibration says where a mount was, if it swings either end of the entry" {
  start = "calibration 2026-05-14 {each("usbl in nav", "mru in towed")}\n  roll 1 deg"
  expect complaint_of("{start} {each("", "with keel lowered")}")
    == "1: usbl swings on pole, so say 'with pole POSITION'"
  expect complaint_of("{start} with pole stowed") == "accepted"

  // The keel has a pivot, but only slides.
  expect complaint_of("calibration 2026-05-14 adcp in nav roll 1 deg") == "accepted"
}

test "an origin or entry from a calibrated sensor says whose axes it's in" {
  system = "system s {signs}\n  {each("origin gnss", "origin ref, entry mru from gnss")}"
  calibration = "\ncalibration 2026-05-14 gnss in nav roll 1 deg"
  expect complaint_of(system) == "accepted"
  expect complaint_of(system + calibration)
    == "2: gnss may be tilted by a calibration, so say whether this is in ship-axes or own-axes"
  expect complaint_of("{system} {each("ship-axes", "own-axes")}{calibration}") == "accepted"
}

test "a measurement or check from a calibrated sensor needn't" {
  expect complaint_of("""
    calibration 2026-05-14 gnss in nav roll 1 deg
    point tip from gnss 1 m up
    check tip from gnss 1 m up
    tolerance 1 mm, 1 deg
    """)
    == "accepted"
}

test "calibrations share a date only if their order can't matter" {
  in_mru_axes = "this entry is in mru's own axes, which line"
  (first, second, said) = each(
    ("gnss in nav", "gnss in motion", "2: gnss is already calibrated on 2026-05-14, on line 3"),
    ("mru in nav", "gnss in motion", "2: {in_mru_axes} 3 also calibrates on 2026-05-14"),
    ("gnss in motion", "mru in nav", "1: {in_mru_axes} 4 also calibrates on 2026-05-14"),
    ("gnss in motion", "adcp in motion", "accepted"),
    ("usbl in nav with pole stowed", "mru in towed with pole stowed", "accepted"),
  )
  for (date, expected) in [("2026-05-14", said), ("2026-05-15", "accepted")] {
    expect complaint_of(
      "calibration 2026-05-14 {first} roll 1 deg\ncalibration {date} {second} yaw 1 deg"
    ) == expected
  }
}

// Each statement has one mistake. They're listed against the order in which they're reported.
test "of several mistakes, the one that's reported goes by its rule and not by its line" {
  sound = """
    sensor mru from ref 1 m aft
    sensor tilted from ref 1 deg bow-up
    mount keel position in position out 1 m down
    sensor adcp from ref 5 m down on keel
    system nav origin ref, {signs}
    calibration 2026-05-14 mru in nav roll 1 deg
    """
  mistakes: List<(Text, Text)> = [
    ("hull 1 m up", "a hull has one length each"),
    ("calibration 2026-05-14 mru in nav yaw 1 deg", "mru is already calibrated"),
    ("system motion origin mru, {signs}", "mru may be tilted by a calibration"),
    ("calibration 2026-05-14 ref in nav yaw 1 deg", "ref isn't a sensor"),
    ("point a from tilted 1 m up", "tilted may be tilted, so"),
    ("mount spare position in position out 1 m down", "no point or sensor is 'on spare'"),
    ("point b from adcp 1 m up", "adcp is on keel"),
    ("check mru from ref 1 m aft", "a check needs a line"),
  ]
  var text = copy sound
  for (statement, said) in mistakes {
    text.add("\n{statement}")
    expect complaint(text).contains(said)
  }
}
