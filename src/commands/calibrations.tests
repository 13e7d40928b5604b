// What calibrations and `--as-of` change in each command's answers.
import server/scenarios { CommandResult, read_file, run_command, write_file }
import ../main { expect_mistake, run_every_command, with_survey }
import ./tern { nav, tern, tolerance }

// It has 34 lines.
const uncalibrated = """
  ship Tern
  reference granite
  tolerance 5 mm, 0.05 deg
  point keel from granite 5 m down
  point hinge from granite 10 m aft, 7 m starboard
  sensor mru from granite 1 m aft, 0.1 deg port-up
  sensor gnss from mru own-axes 8 m forward, 25 m up
  sensor multibeam from keel 17 m forward, 0.45 deg bow-up, 0.2 deg bow-port
  check multibeam from granite 0.46 deg bow-up, 0.21 deg bow-port
  mount pole pivot hinge
    position stowed
    position deployed 90 deg port-up
  sensor usbl from hinge on pole with pole deployed 9 m down
  system acoustics
    origin keel
    axes starboard forward up
    positive starboard-up bow-up bow-starboard
    angles deg 2 places
    order yaw roll pitch
    yaw compass
    entry multibeam
    entry usbl
  system nav
    origin granite
    axes forward starboard down
    positive port-up bow-up bow-starboard
    entry mru
    entry usbl
  system motion
    origin mru own-axes
    axes forward starboard down
    positive port-up bow-up bow-starboard
    entry gnss
    entry multibeam

  """

const patch_tests = """
  calibration 2026-11-02 multibeam in acoustics roll -0.05 deg
  calibration 2026-05-14 usbl in acoustics with pole deployed
    roll 0.15 deg, pitch -0.3 deg, yaw +0.6 deg
  calibration 2026-05-14 multibeam in acoustics yaw 0.5 deg, roll 0.2 deg
  calibration 2026-03-01 mru in nav roll 0.15 deg

  """

test "check lists the calibrations after its tables, which stay as surveyed" with scenarios {
  stdout = """
    From granite, with pole stowed:
      granite     0.0000 m forward   0.0000 m starboard   0.0000 m down
      keel        0.0000 m forward   0.0000 m starboard   5.0000 m down
      hinge      10.0000 m aft       7.0000 m starboard   0.0000 m down
      mru         1.0000 m aft       0.0000 m starboard   0.0000 m down  0.100 deg port-up
      gnss        7.0000 m forward   0.0436 m starboard  25.0000 m up    0.100 deg port-up
      multibeam  17.0000 m forward   0.0000 m starboard   5.0000 m down  0.450 deg bow-up, 0.200 deg bow-port
      usbl       10.0000 m aft      16.0000 m starboard   0.0000 m down  90.000 deg starboard-up

    With pole deployed:
      usbl  10.0000 m aft      7.0000 m starboard  9.0000 m down

    Calibrations:
      2026-03-01 mru: 0.150 deg from its survey
      2026-05-14 usbl: 0.688 deg from its survey
      2026-05-14 multibeam: 0.539 deg from its survey
      2026-11-02 multibeam: 0.522 deg from its survey

    The routes agree within tolerance, with 1 check.

    """
  with_survey(uncalibrated + patch_tests, () => {
    expect run_command("check survey") == CommandResult { stdout }
  })
}

test "every command refuses a mistake in a calibration, even one that it leaves out"
    with scenarios {
  (calibrations, said) = each(
    ("2026-05-14 usbl in nav yaw 0.6 deg", "35: usbl swings on pole, so say 'with pole POSITION'"),
    (
      "2026-03-01 mru in nav roll 0.15 deg\ncalibration 2026-03-01 multibeam in motion pitch 0.002 rad",
      "36: this entry is in mru's own axes, which line 35 also calibrates on 2026-03-01",
    ),
    (
      "2026-05-14 usbl in acoustics with pole stowed yaw 0.6 deg",
      "35: the entry's middle turn, its roll, is beyond 89 deg before the correction",
    ),
  )
  option = each("", " --as-of 2026-01-01")
  expect_mistake("{uncalibrated}calibration {calibrations}", "offsets: survey:{said}\n", option)
}

test "every command refuses an entry from a calibrated sensor that doesn't say whose axes it's in"
    with scenarios {
  sensors = "sensor mru from granite 1 m aft\nsensor gnss from mru 20 m up"
  entries = "  entry mru\n  entry gnss from mru"
  calibration = "calibration 2026-03-01 mru in nav roll 0.15 deg"
  stderr = "offsets: survey:11: mru may be tilted by a calibration, so say whether this is in ship-axes or own-axes\n"
  expect_mistake(tern([tolerance, sensors, nav(), entries, calibration]), stderr)
}

// The multibeam's check of tilt is 0.014 degrees off, and its calibrations turn it by 0.522.
test "a calibration neither spoils a check of tilt, nor mends one" with scenarios {
  (checked, exit_code) = each(
    ("0.46 deg bow-up, 0.21 deg bow-port", 0),
    ("0.15 deg starboard-up, 0.45 deg bow-up, 0.299 deg bow-starboard", 1),
  )
  text = uncalibrated.replace("0.46 deg bow-up, 0.21 deg bow-port", checked)
  with_survey(text + patch_tests, () => {
    write_file("plain", text)
    for (plain, calibrated) in [
      ("check plain", "check survey"),
      ("write plain a", "write survey b"),
    ] {
      result = run_command(calibrated)
      expect result.exit_code == exit_code and result.stderr == run_command(plain).stderr
    }
  })
}

fn expect_settings(name: Str, settings: Str, stdout: Str) {
  expect run_command("write survey out").exit_code == 0
  expect read_file("out/{name}") == settings
  expect run_command("back survey out/{name}") == CommandResult { stdout }
}

test "the system that was tested gets just its corrections" with scenarios {
  settings = """
    # ship Tern
    # system acoustics
    # calibrated 2026-05-14 usbl
    # calibrated 2026-05-14 multibeam
    # calibrated 2026-11-02 multibeam
    # with pole deployed
    # axes starboard forward up
    # lengths m 3 places
    # angles deg 2 places
    # positive starboard-up bow-up bow-starboard
    # order yaw roll pitch
    # yaw compass
    entry,from,axes,x,y,z,roll,pitch,yaw
    multibeam,keel,ship-axes,0.000,17.000,0.000,0.15,0.45,0.30
    usbl,keel,ship-axes,7.000,-10.000,-4.000,0.15,-0.30,0.60

    """
  stdout = """
    From granite, with pole deployed:
      multibeam  17.0000 m forward  0.0000 m starboard  5.0000 m down  0.150 deg starboard-up, 0.450 deg bow-up, 0.299 deg bow-starboard
      usbl       10.0000 m aft      7.0000 m starboard  9.0000 m down  0.150 deg starboard-up, 0.300 deg bow-down, 0.601 deg bow-starboard

    Every entry matches the survey, within rounding.

    """
  with_survey(
    uncalibrated + patch_tests,
    () => expect_settings("pole=deployed/acoustics.csv", settings, stdout),
  )
}

test "another system gets the calibrated tilt, in another position" with scenarios {
  settings = """
    # ship Tern
    # system nav
    # calibrated 2026-03-01 mru
    # calibrated 2026-05-14 usbl
    # with pole stowed
    # axes forward starboard down
    # lengths m 3 places
    # angles deg 3 places
    # positive port-up bow-up bow-starboard
    # order yaw pitch roll
    # yaw signed
    entry,from,axes,x,y,z,roll,pitch,yaw
    mru,granite,ship-axes,-1.000,0.000,0.000,0.250,0.000,0.000
    usbl,granite,ship-axes,-10.000,16.000,0.000,-90.147,0.601,0.300

    """
  stdout = """
    From granite, with pole stowed:
      mru    1.0000 m aft       0.0000 m starboard  0.0000 m down  0.250 deg port-up
      usbl  10.0000 m aft      16.0000 m starboard  0.0000 m down  90.147 deg starboard-up, 0.601 deg bow-up, 0.300 deg bow-starboard

    Every entry matches the survey, within rounding.

    """
  with_survey(
    uncalibrated + patch_tests,
    () => expect_settings("pole=stowed/nav.csv", settings, stdout),
  )
}

test "an entry in a calibrated sensor's axes uses the calibrated ones" with scenarios {
  settings = """
    # ship Tern
    # system motion
    # calibrated 2026-03-01 mru
    # calibrated 2026-05-14 multibeam
    # calibrated 2026-11-02 multibeam
    # with pole deployed
    # axes forward starboard down
    # lengths m 3 places
    # angles deg 3 places
    # positive port-up bow-up bow-starboard
    # order yaw pitch roll
    # yaw signed
    entry,from,axes,x,y,z,roll,pitch,yaw
    gnss,mru,own-axes,8.000,-0.065,-25.000,-0.150,0.000,0.000
    multibeam,mru,own-axes,18.000,0.022,5.000,-0.400,0.451,0.297

    """
  stdout = """
    From granite, with pole deployed:
      gnss        7.0000 m forward  0.0441 m starboard  25.0000 m up    0.100 deg port-up
      multibeam  17.0000 m forward  0.0002 m starboard   5.0000 m down  0.150 deg starboard-up, 0.450 deg bow-up, 0.299 deg bow-starboard

    Every entry matches the survey, within rounding.

    """
  with_survey(
    uncalibrated + patch_tests,
    () => expect_settings("pole=deployed/motion.csv", settings, stdout),
  )
}

// What acoustics was given before the multibeam's second calibration.
const may_settings = """
  # ship Tern
  # system acoustics
  # calibrated 2026-05-14 usbl
  # calibrated 2026-05-14 multibeam
  # with pole deployed
  # axes starboard forward up
  # lengths m 3 places
  # angles deg 2 places
  # positive starboard-up bow-up bow-starboard
  # order yaw roll pitch
  # yaw compass
  entry,from,axes,x,y,z,roll,pitch,yaw
  multibeam,keel,ship-axes,0.000,17.000,0.000,0.20,0.45,0.30
  usbl,keel,ship-axes,7.000,-10.000,-4.000,0.15,-0.30,0.60

  """

test "back notices settings from before a calibration" with scenarios {
  stdout = """
    From granite, with pole deployed:
      multibeam            17.0000 m forward  0.0000 m starboard  5.0000 m down  0.200 deg starboard-up, 0.450 deg bow-up, 0.298 deg bow-starboard
        but calibrated to  17.0000 m forward  0.0000 m starboard  5.0000 m down  0.150 deg starboard-up, 0.450 deg bow-up, 0.299 deg bow-starboard
      usbl                 10.0000 m aft      7.0000 m starboard  9.0000 m down  0.150 deg starboard-up, 0.300 deg bow-down, 0.601 deg bow-starboard

    """
  stderr = "offsets: 1 entry differs from the survey by more than rounding\n"
  with_survey(uncalibrated + patch_tests, () => {
    write_file("may.csv", may_settings)
    expect run_command("back survey may.csv") == CommandResult { exit_code: 1, stdout, stderr }
  })
}

// The 65 mm is what the old lengths would lead to, in the calibrated axes.
test "back says 'surveyed' of a sensor that's only measured from a calibrated one" with scenarios {
  with_survey(uncalibrated, () => {
    expect run_command("write survey out").exit_code == 0
    write_file("survey", uncalibrated + patch_tests)
    lines = run_command("back survey out/pole=stowed/motion.csv").stdout
      .lines()
      .map(line => { line.words().list().join(" ") })
    expect lines[1] == "gnss 7.0000 m forward 0.1091 m starboard 24.9998 m up 0.250 deg port-up"
    expect lines[2]
      == "but surveyed at 7.0000 m forward 0.0436 m starboard 25.0000 m up 0.100 deg port-up"
    expect lines[4].starts_with("but calibrated to ")
  })
}

test "back passes over what a file says of its calibrations" with scenarios {
  said = each("", "# calibrated 1999-99-99 nobody, twice\n")
  with_survey(uncalibrated + patch_tests, () => {
    expect run_command("write survey out").exit_code == 0
    text = read_file("out/pole=stowed/nav.csv") else ""
    write_file("edited", text.replace("# calibrated 2026-03-01 mru\n", said))
    expect run_command("back survey edited").exit_code == 0
  })
}

test "the drawings stay as surveyed" with scenarios {
  with_survey(
    uncalibrated + "calibration 2026-05-14 multibeam in acoustics yaw 40 deg, pitch 30 deg",
    () => {
      write_file("plain", uncalibrated)
      expect run_command("write survey one").exit_code == 0
      expect run_command("write plain two").exit_code == 0
      name = "pole={each("stowed", "deployed")}/{each("top", "side")}.svg"
      expect read_file("one/{name}") is some(svg) and read_file("two/{name}") == svg
    },
  )
}

test "an older file matches the survey as of its own day" with scenarios {
  stdout = """
    From granite, with pole deployed:
      multibeam  17.0000 m forward  0.0000 m starboard  5.0000 m down  0.200 deg starboard-up, 0.450 deg bow-up, 0.298 deg bow-starboard
      usbl       10.0000 m aft      7.0000 m starboard  9.0000 m down  0.150 deg starboard-up, 0.300 deg bow-down, 0.601 deg bow-starboard

    Every entry matches the survey, within rounding.

    """
  with_survey(uncalibrated + patch_tests, () => {
    write_file("may.csv", may_settings)
    expect run_command("back survey may.csv --as-of 2026-05-14") == CommandResult { stdout }
  })
}

test "--as-of is the same as taking the later calibrations out of the survey" with scenarios {
  day = each("2026-02-28", "2026-03-01", "2026-05-13", "2026-05-14", "2026-11-01", "2026-11-02")
  kept = patch_tests.split_text("calibration ")
    .filter(rest => { rest != "" and rest.first_bytes(10) <= day })
  with_survey(uncalibrated + patch_tests, () => {
    write_file("earlier", uncalibrated + kept.map(rest => "calibration {rest}").join(""))
    write_file("may.csv", may_settings)
    expect run_command("check survey --as-of {day}") == run_command("check earlier")
    expect run_command("back survey may.csv --as-of {day}") == run_command("back earlier may.csv")
    expect run_command("--as-of {day} write survey one").exit_code == 0
    expect run_command("write earlier two").exit_code == 0
    expect read_file("one/checksums.txt") == read_file("two/checksums.txt")
  })
}

test "--as-of takes only a real date" with scenarios {
  day = each("2026-02-29", "2026-5-14", "20260514", "2026-05-14T00:00:00Z", "today", "")
  with_survey(uncalibrated + patch_tests, () => {
    for result in run_every_command(" --as-of={day}") {
      expect result.exit_code == 2 and result.stdout == "" and result.stderr.contains("--as-of")
    }
  })
}
