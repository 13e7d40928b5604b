import ./helpers { signs, surveyed }

fn settings(text: Str, arrangement: Arrangement = []) -> List<Text> {
  (survey, layout) = surveyed(text)
  calibrated = Calibrated(layout, survey.calibrations)
  survey.systems.map(system => write(survey, calibrated, system, arrangement))
}

fn rows(text: Str, arrangement: Arrangement) -> List<Text> {
  settings(text, arrangement)[0]
    .lines()
    .filter(line => line.contains("-axes"))
    .map(line => Text(line))
}

test "one system measures down from the mast, and another up from the keel" {
  [from_mast, from_keel] = settings("""
    point mast from ref 10 m forward, 20 m up
    point keel from ref 4 m down
    sensor sonar from keel 2 m aft, 0.5 m port, 0.25 m down, 1 deg port-up, 2 deg bow-port
    system one origin mast, {signs}
    system two origin keel
      axes starboard forward up, lengths cm
      positive starboard-up bow-up bow-starboard, angles deg 1 place, yaw compass
    """)
    else panic("there are two systems")
  expect from_mast.ends_with("\nsonar,mast,ship-axes,-12.000,-0.500,24.250,1.000,0.000,-2.000\n")
  expect from_keel == """
    # ship Tern
    # system two
    # axes starboard forward up
    # lengths cm 1 places
    # angles deg 1 places
    # positive starboard-up bow-up bow-starboard
    # order yaw pitch roll
    # yaw compass
    entry,from,axes,x,y,z,roll,pitch,yaw
    sonar,keel,ship-axes,-50.0,-200.0,-25.0,-1.0,0.0,358.0

    """
}

test "an entry may start from another point, and use that point's axes" {
  text = """
    sensor mru from ref 1 m up, 90 deg bow-starboard
    sensor gnss from ref 3 m forward, 9 m up
    system a origin mru own-axes, {signs}
      entry gnss
      entry gnss from mru ship-axes
      entry mru from ref
    """
  expect rows(text, []) == [
    "gnss,mru,own-axes,0.000,-3.000,-8.000,0.000,0.000,-90.000",
    "gnss,mru,ship-axes,3.000,0.000,-8.000,0.000,0.000,0.000",
    "mru,ref,ship-axes,0.000,0.000,-1.000,0.000,0.000,90.000",
  ]
}

test "lowering a mount changes the entries to and from its sensors, and no others" {
  text = """
    mount keel position flush position lowered 2.8 m down
    sensor adcp from ref 5.1 m down on keel
    sensor sounder from adcp 0.5 mm down on keel
    sensor gnss from ref 9 m up
    system a origin ref, {signs}
      entry adcp, entry gnss from adcp, entry gnss, entry sounder from adcp
    """
  heights =
    [0, 1].map(position => rows(text, [position]).map(line => Text(line.split(',').list()[5])))
  expect heights[0] == ["5.100", "-14.100", "-9.000", "0.001"]
  expect heights[1] == ["7.900", "-16.900", "-9.000", "0.001"]
}

test "two sensors on a swinging pole stay put in each other's axes, even on a rounding tie" {
  text = """
    mount pole pivot ref position up position down {each(1..90)} deg bow-up, 3 deg port-up
    sensor usbl from ref 5.1 m down on pole
    sensor probe from usbl own-axes 0.5 mm down, 1.5 mm aft, 0.0005 deg bow-up on pole
    system a origin usbl own-axes, {signs}
    """
  expect rows(text, [0]) == rows(text, [1])
}

test "a sensor that faces aft has a positive yaw, in radians too" {
  text = """
    sensor camera from ref 180 deg {each("bow-starboard", "bow-port")}
    system a origin ref, {signs}, angles rad
    """
  expect rows(text, []) == ["camera,ref,ship-axes,0.000,0.000,0.000,0.00000,0.00000,3.14159"]
}

test "a damaged settings file is refused, with its line" {
  (survey, layout) = surveyed("""
    mount keel position flush position lowered 2 m down
    sensor adcp from ref 5 m down on keel
    system a origin ref, {signs}
    """)
  (good, bad, line, message) = each(
    ("keel lowered", "keel gone", 3, "expected a position of keel, but found 'gone'"),
    ("# with keel lowered", "#", 1, "this file needs a line such as 'with keel flush'"),
    ("x,y,z", "y,x,z", 10, "expected the line 'entry,from,axes,x,y,z,roll,pitch,yaw'"),
    ("adcp,", "sonar,", 11, "the survey has no point named sonar"),
    ("7.000", "7,000", 11, "expected 9 cells, but found 10"),
    ("7.000", "7.0001", 11, "expected a number with 3 places, but found '7.0001'"),
    ("7.000", "-7e12", 11, "-7e12 is too large"),
  )
  calibrated = Calibrated(layout, survey.calibrations)
  text = write(survey, calibrated, survey.systems[0], [1]).replace(good, bad)
  expect read_back(survey, calibrated, text) fails Mistake(mistake)
    and mistake == Mistake { line, message }
}

test "a header's words may be spread over its lines, and only its first system counts" {
  (survey, layout) = surveyed("sensor mru from ref 1 m up")
  text = """
    #axes forward,
    # system  first
    # starboard down # a note
    ## lengths ft
    # ship lengths ft
    # system second
    # positive port-up bow-up bow-starboard
    entry,from,axes,x,y,z,roll,pitch,yaw
    mru,ref,ship-axes,0,0,-1,0,0,0
    """
  settings = read_back(survey, Calibrated(layout, []), text)
  expect settings.header.system == "first" and settings.rows[0].is_as_surveyed
}

test "a file names the calibrations of the sensors that its entries are to, or in the axes of" {
  (entry, dates) = each(
    ("ref", ""),
    ("ref from mru ship-axes", ""),
    ("gnss", "02"),
    ("ref from mru own-axes", "01 03"),
    ("gnss from mru own-axes, entry mru", "01 02 03"),
  )
  text = """
    sensor mru from ref 1 m up
    sensor gnss from mru own-axes 9 m up
    system a origin ref, {signs}, entry {entry}
    system tested origin ref, {signs}
    calibration 2026-01-03 mru in tested roll 1 deg
    calibration 2026-01-02 gnss in tested roll 1 deg
    calibration 2026-01-01 mru in tested roll 1 deg
    """
  lines = dates.words().map(day => {
    "# calibrated 2026-01-{day} {if day == "02" { "gnss" } else { "mru" }}\n"
  })

  expect settings(text)[0].starts_with("# ship Tern\n# system a\n{lines.join("")}# axes ")
}
