// How the tests in commands/ run the program, and a test of the example.
import server/scenarios { CommandResult, read_file, run_command, write_file }
import ./conventions { Conventions }
import ./conventions_text
import ./model { Frame, SettingsFile, Shot, build, distance }
import ./commands/tern { drop_keel, fixed_ship, hinge, mast, nav, pole, tern, tolerance }
import ./commands/writing { wrote_both }

// Runs the real main on a simulated machine, whose file `survey` has this text.
pub fn with_survey(text: Str, scene: fn()) {
  scenarios.run(main, autostart: false, files: [("survey", text)], scene)
}

// Runs each command on a survey that none should accept, and expects nothing to be written.
pub fn run_every_command(options: Str = "", settings: Str = "nav.csv") -> List<CommandResult> {
  commands = ["write survey out", "check survey", "back survey {settings}"]
  results = commands.map(command => run_command("{command}{options}"))
  expect read_file("out/checksums.txt") is none
  results
}

pub fn expect_mistake(survey: Str, stderr: Str, options: Str = "") {
  with_survey(survey, () => {
    for result in run_every_command(options) {
      expect result == CommandResult { exit_code: 2, stderr }
    }
  })
}

test "check prints each point's place" with scenarios {
  expected = """
    From granite:
      granite   0.0000 m forward  0.0000 m starboard   0.0000 m down
      mast     10.0000 m forward  0.0000 m starboard  20.0000 m up
      gnss     10.0000 m forward  1.5000 m port       20.0000 m up    2.000 deg bow-down

    """
  with_survey(tern([mast]), () => {
    expect run_command("check survey") == CommandResult { stdout: expected }
  })
}

test "a mistake names its file and line" with scenarios {
  with_survey(tern([mast, "sensor wind from mats 1 m up"]), () => {
    expect run_command("check survey")
      == CommandResult { exit_code: 2, stderr: "offsets: survey:5: there's no point named mats\n" }
    expect run_command("check x")
      == CommandResult { exit_code: 2, stderr: "offsets: x: no such file or folder\n" }
  })
}

test "check prints what moves in each other position" with scenarios {
  with_survey(tern([mast, drop_keel]), () => {
    printed = run_command("check survey").stdout
    expect printed.starts_with("From granite, with drop-keel flush:\n")
    expect printed.ends_with(
      "With drop-keel lowered:\n  adcp  4.0000 m forward  0.0000 m starboard  7.8000 m down\n"
    )
  })
}

test "every command refuses a point that has 'with' and no 'on'" with scenarios {
  (statement, position) = each(
    ("sensor sounder from keel with drop-keel lowered 3 m forward, 2.8 m down", "lowered"),
    ("point plate from keel with drop-keel flush 3 m forward", "flush"),
  )
  stderr = "offsets: survey:9: this was measured with drop-keel {position}, so say whether this is 'on drop-keel' or 'on hull'\n"
  expect_mistake(tern([tolerance, drop_keel, statement, nav()]), stderr)
}

test "'with' goes with any 'on', and a check needs none" with scenarios {
  statements = """
    sensor sounder from keel on drop-keel with drop-keel lowered 3 m forward, 2.8 m down
    point mark from keel on hull with drop-keel lowered 2 m aft
    check mark from granite with drop-keel lowered 2 m aft, 5.001 m down
    """
  stdout = """
    From granite, with drop-keel flush:
      granite  0.0000 m forward  0.0000 m starboard  0.0000 m down
      keel     0.0000 m forward  0.0000 m starboard  5.0000 m down
      adcp     4.0000 m forward  0.0000 m starboard  5.0000 m down
      sounder  3.0000 m forward  0.0000 m starboard  5.0000 m down
      mark     2.0000 m aft      0.0000 m starboard  5.0000 m down

    With drop-keel lowered:
      adcp     4.0000 m forward  0.0000 m starboard  7.8000 m down
      sounder  3.0000 m forward  0.0000 m starboard  7.8000 m down

    The routes agree within tolerance, with 1 check.

    """
  with_survey(tern([tolerance, drop_keel, statements, nav()]), () => {
    expect run_command("check survey") == CommandResult { stdout }
  })
}

test "every command refuses a sensor that's measured from a hinge and has no 'on'" with scenarios {
  stderr =
    "offsets: survey:9: hinge is the pivot of pole, so say whether this is 'on pole' or 'on hull'\n"
  ctd = "sensor ctd from hinge 8 m aft"
  expect_mistake(tern([tolerance, hinge, pole("from hinge 9 m aft"), ctd, nav()]), stderr)
}

test "from a hinge any 'on' will do, and a check or the next point needs none" with scenarios {
  statements = """
    sensor ctd from hinge on pole 8 m aft
    point mark from hinge on hull 2 m forward
    sensor wind from mark 3 m up
    check wind from hinge 2 m forward, 3.001 m up
    """
  stdout = """
    From granite, with pole stowed:
      granite   0.0000 m forward  0.0000 m starboard  0.0000 m down
      hinge    10.0000 m aft      7.0000 m starboard  0.0000 m down
      usbl     19.0000 m aft      7.0000 m starboard  0.0000 m down
      ctd      18.0000 m aft      7.0000 m starboard  0.0000 m down
      mark      8.0000 m aft      7.0000 m starboard  0.0000 m down
      wind      8.0000 m aft      7.0000 m starboard  3.0000 m up

    With pole deployed:
      usbl  10.0000 m aft      7.0000 m starboard  9.0000 m down  90.000 deg bow-up
      ctd   10.0000 m aft      7.0000 m starboard  8.0000 m down  90.000 deg bow-up

    The routes agree within tolerance, with 1 check.

    """
  with_survey(tern([tolerance, hinge, pole("from hinge 9 m aft"), statements, nav()]), () => {
    expect run_command("check survey") == CommandResult { stdout }
  })
}

test "every command refuses the lines that a commented-out statement leaves behind" with scenarios {
  sensors = """
    sensor gnss from granite 20 m up
    #sensor mru from granite
      0.4 m aft, 0.5 deg port-up
    """
  calibrations = """
    sensor mru from granite 1 m aft
    calibration 2026-05-14 mru in nav roll 0.1 deg

    # calibration 2026-11-02 mru in nav

      # the second patch test
      yaw 0.5 deg
    """
  (text, line, comment) = each(
    (tern([tolerance, sensors, nav()]), 6, 5),
    (tern([tolerance, nav(), calibrations]), 14, 11),
  )
  stderr = "offsets: survey:{line}: the comment on line {comment} ends the statement above it, so comment this line out too, or indent the comment\n"
  expect_mistake(text, stderr)
}

test "blank lines and indented comments end no statement" with scenarios {
  statements = """
    sensor gnss from granite
      # 19 m up

      20 m up
    #sensor mru from granite
    #  0.4 m aft, 0.5 deg port-up
      # taken off in May

    sensor wind from granite  # the new one
      3 m forward
    """
  stdout = """
    From granite:
      granite  0.0000 m forward  0.0000 m starboard   0.0000 m down
      gnss     0.0000 m forward  0.0000 m starboard  20.0000 m up
      wind     3.0000 m forward  0.0000 m starboard   0.0000 m down

    """
  with_survey(tern([tolerance, statements, nav()]), () => {
    expect run_command("check survey") == CommandResult { stdout }
  })
}

test "routes that disagree are reported, and nothing is written" with scenarios {
  stderr = """
    Two routes to gnss differ by 12.00 mm and 0.0000 deg:
      granite > mast (line 3) > gnss (line 4)
          10.0000 m forward  1.5000 m port       20.0000 m up    2.000 deg bow-down
      granite > gnss (line 5)
          10.0120 m forward  1.5000 m port       20.0000 m up    2.000 deg bow-down

    offsets: 1 pair of routes disagrees beyond tolerance, so the survey can't be used

    """
  second_route = "check gnss from granite 10.012 m forward, 1.5 m port, 20 m up"
  with_survey(tern([mast, second_route, tolerance, nav("mast")]), () => {
    expect run_command("write survey out") == CommandResult { exit_code: 1, stderr }
    expect read_file("out/nav.csv") is none
    expect run_command("check survey") is CommandResult { exit_code: 1, stderr: said, .. }
      and said == stderr
  })
}

test "a route within tolerance isn't averaged in" with scenarios {
  second_route = "check mast from granite 10.004 m forward, 20 m up, 0.045 deg bow-up\n"
  with_survey(fixed_ship, () => {
    expect run_command("write survey one").exit_code == 0
    write_file("survey", second_route + fixed_ship + tolerance)
    expect run_command("write survey two").exit_code == 0
    expect read_file("one/checksums.txt") == read_file("two/checksums.txt")
    expect run_command("check survey").stdout.ends_with("within tolerance, with 1 check.\n")
  })
}

// The hinge is on line 4, and its check on line 5.
fn with_hinge_checked(check: Str, rest: Str) -> Text {
  tern([tolerance, hinge, "check hinge from granite {check}", rest, nav()])
}

test "every command reports a hinge whose check moves a sensor too far once it swings"
    with scenarios {
  stderr = """
    Two routes to usbl differ by 5.66 mm, with pole deployed:
      by hinge as surveyed (line 4)
          10.0000 m aft      7.0000 m starboard  9.0000 m down  90.000 deg bow-up
      by hinge as checked (line 5)
          9.9960 m aft      7.0000 m starboard  9.0040 m down  90.000 deg bow-up

    offsets: 1 pair of routes disagrees beyond tolerance, so the survey can't be used

    """
  rest = pole("from granite 19 m aft, 7 m starboard")
  with_survey(with_hinge_checked("9.996 m aft, 7 m starboard", rest), () => {
    write_file("exact", with_hinge_checked("10 m aft, 7 m starboard", rest))
    expect run_command("write exact old").exit_code == 0
    for result in run_every_command(settings: "old/pole=stowed/nav.csv") {
      expect result.exit_code == 1 and result.stderr == stderr
    }
  })
}

const deployed_or_ahead = "position deployed 90 deg bow-up, position ahead 180 deg bow-up"

test "a sensor that's measured while swung may be in doubt at rest" with scenarios {
  rest = pole("from granite with pole ahead 1 m aft, 7 m starboard", deployed_or_ahead)
  with_survey(with_hinge_checked("9.997 m aft, 7 m starboard", rest), () => {
    result = run_command("write survey out")
    expect result.exit_code == 1 and result.stdout == ""
    expect result.stderr.starts_with("Two routes to usbl differ by 6.00 mm, with pole stowed:\n")
  })
}

// The mark ties with the sensor, and is listed first.
test "a hinge's check may move a point on the hull that was measured from its pole" with scenarios {
  mark = "point mark from usbl ship-axes 1 m port on hull with pole ahead\n"
  rest = mark + pole("from granite 19 m aft", deployed_or_ahead)
  with_survey(with_hinge_checked("9.997 m aft, 7 m starboard", rest), () => {
    expect run_command("check survey").stderr
      .starts_with("Two routes to mark differ by 6.00 mm, on the hull:\n")
  })
}

test "a hinge's check passes if it moves no point too far, and changes no file" with scenarios {
  while_deployed = "from granite with pole deployed 10 m aft, 7 m starboard, 9 m down"
  (check, rest, count) = each(
    ("9.9965 m aft, 7.003 m starboard", pole("from granite 19 m aft, 7 m starboard"), 2),
    ("9.996 m aft, 7 m starboard", pole("from hinge 9 m aft"), 2),
    ("9.997 m aft, 7 m starboard", pole(while_deployed, deployed_or_ahead), 3),
  )
  text = with_hinge_checked(check, rest)
  with_survey(text, () => {
    expect run_command("write survey out")
      == CommandResult { stdout: "Wrote out: 1 system, in {count} arrangements of the mounts.\n" }
    write_file("unchecked", text.replace("check hinge", "# check hinge"))
    expect run_command("write unchecked plain").exit_code == 0
    expect read_file("out/checksums.txt") == read_file("plain/checksums.txt")
  })
}

// The deck is on line 4, and the check on line 11.
fn with_hinge_off_deck(usbl: Str, check: Str) -> Text {
  traverse = """
    point deck from granite 4 m aft
    point rail from deck 3 m aft
    point hinge from rail 3 m aft
    """
  half_turn = pole(usbl, "position deployed 180 deg bow-up")
  tern([tolerance, traverse, half_turn, "check {check}", nav()])
}

test "a check of a point that the hinge is measured from is followed through the swing"
    with scenarios {
  stderr = """
    Two routes to usbl differ by 6.00 mm, with pole deployed:
      by deck as surveyed (line 4)
          1.0000 m aft      0.0000 m starboard  0.0000 m down  180.000 deg port-up, 180.000 deg bow-starboard
      by deck as checked (line 11)
          1.0060 m aft      0.0000 m starboard  0.0000 m down  180.000 deg port-up, 180.000 deg bow-starboard

    offsets: 1 pair of routes disagrees beyond tolerance, so the survey can't be used

    """
  with_survey(with_hinge_off_deck("from granite 19 m aft", "deck from granite 4.003 m aft"), () => {
    expect run_command("write survey out") == CommandResult { exit_code: 1, stderr }
    expect read_file("out/checksums.txt") is none
  })
}

test "such a check passes if it moves no point too far" with scenarios {
  (usbl, check) = each(
    ("from granite 19 m aft", "rail from granite 7.0025 m aft"),
    ("from hinge 9 m aft", "deck from granite 4.004 m aft"),
  )
  with_survey(with_hinge_off_deck(usbl, check), () => {
    expect run_command("write survey out") == wrote_both
  })
}

// A second measurement of one of the model's sensors, from the reference.
data Recheck { to: u8, tenths_of_mm: [i8; 3], degrees: i8?, is_lowered: Bool, is_at_top: Bool }

// The tolerance is wide enough that every one of these passes, however it tilts what follows.
test "checks change no byte that's written, and no place that's printed" (
  shots: [Shot; 4],
  rechecks: [Recheck; 3],
  conventions: Conventions,
) with scenarios {
  ship = build(shots)
  plain = ship.with_system(2, true, conventions)
  var checked = plain + "tolerance 2000 m, 180 deg\n"
  for recheck in rechecks {
    to = Int(recheck.to) % ship.resting.size
    at = ship.frame(to, if recheck.is_lowered { "keel=down/pole=down" } else { "" }).at
    var line = "check p{to} from ref"
    for axis, way in ["forward", "starboard", "down"] {
      line.add(" {(at[axis] + F64(recheck.tenths_of_mm[axis]) / 1e4).to_fixed(6)} m {way}")
    }

    if recheck.degrees is some(degrees) { line.add(" {degrees} deg bow-up") }
    if recheck.is_lowered { line.add(" with keel down, with pole down") }
    checked = if recheck.is_at_top { "{line}\n{checked}" } else { "{checked}{line}\n" }
  }

  with_survey(plain, () => {
    write_file("checked", checked)
    expect run_command("write survey one").exit_code == 0
    expect run_command("write checked two").exit_code == 0
    expect read_file("one/checksums.txt") is some(list) and read_file("two/checksums.txt") == list
    expect run_command("check checked").stdout
      == run_command("check survey").stdout
        + "\nThe routes agree within tolerance, with 3 checks.\n"
  })
}

test "back converts settings to places, and notices when the survey has changed" with scenarios {
  stdout = """
    From granite, with drop-keel lowered:
      gnss  10.0000 m forward  1.5000 m port       20.0000 m up    2.000 deg bow-down
      adcp   4.0000 m forward  0.0000 m starboard   7.8000 m down

    Every entry matches the survey, within rounding.

    """
  text = tern([mast, drop_keel, nav("mast")])
  with_survey(text, () => {
    expect run_command("write survey out").exit_code == 0
    expect run_command("back survey out/drop-keel=lowered/nav.csv") == CommandResult { stdout }

    write_file("survey", text.replace("2.8 m down", "2.801 m down"))
    expect run_command("back survey out/drop-keel=flush/nav.csv").exit_code == 0
    result = run_command("back survey out/drop-keel=lowered/nav.csv")
    expect result.exit_code == 1
    expect result.stdout.ends_with(
      "but surveyed at   4.0000 m forward  0.0000 m starboard   7.8010 m down\n"
    )
    expect result.stderr == "offsets: 1 entry differs from the survey by more than rounding\n"
  })
}

test "back notices an angle that's one digit off" with scenarios {
  (surveyed, exit_code) = each(("45.04", 0), ("44.96", 0), ("45.06", 1), ("45.1", 1), ("44.9", 1))
  text = fixed_ship + "  angles deg 1 place\nsensor adcp from granite 45 deg bow-starboard"
  with_survey(text, () => {
    expect run_command("write survey out").exit_code == 0
    write_file("survey", text.replace("45 deg", "{surveyed} deg"))
    expect run_command("back survey out/nav.csv").exit_code == exit_code
  })
}

test "back notices settings that aren't the ones their system needs" with scenarios {
  (was, now, said) = each(
    (
      "starboard down",
      "starboard up",
      "System nav has 'axes forward starboard up' in the survey.\n",
    ),
    (
      "origin mast",
      "origin granite",
      "System nav needs gnss from granite ship-axes, which the file lacks.\n"
        + "System nav has no entry for gnss from mast ship-axes in the survey.\n",
    ),
    (
      "point mast",
      "sensor mast",
      "System nav needs mast from mast ship-axes, which the file lacks.\n",
    ),
    ("system nav", "system radar", "The survey has no system named nav.\n"),
  )
  with_survey(fixed_ship, () => {
    expect run_command("write survey out").exit_code == 0
    write_file("survey", fixed_ship.replace(was, now))
    result = run_command("back survey out/nav.csv")
    expect result.exit_code == 1 and not result.stdout.contains("matches")
    expect result.stdout.contains("gnss  10.0000 m forward  1.5000 m port       20.0000 m up")
    expect result.stderr == "{said}\noffsets: these aren't the settings that the survey asks for\n"
  })
}

test "back notices a file that was cut short, unless it names no system" with scenarios {
  (title, exit_code) = each(("# system nav\n", 1), ("", 0))
  with_survey(tern([mast, drop_keel, nav("mast")]), () => {
    expect run_command("write survey out").exit_code == 0
    text = read_file("out/drop-keel=flush/nav.csv") else ""
    write_file("short", text.cut_text("adcp,").0.replace("# system nav\n", title))
    expect run_command("back survey short").exit_code == exit_code
  })
}

// Each of a system's lines, and then whether it has each of three entries.
fn system_lines(conventions: Conventions, origin: u8, entries: [Bool; 3]) -> List<Text> {
  origins = ["mast", "granite", "gnss ship-axes", "gnss own-axes"]
  optional = ["entry mast", "entry gnss from granite", "entry mast from gnss own-axes"]
  conventions_text.lines(conventions)
    + ["origin {origins[Int(origin) % 4]}"]
    + List.filled_by(3, at => if entries[at] { "{optional[at]}" } else { "" })
}

test "after a system is edited, back passes just the file that write would make now" (
  conventions: [Conventions; 2],
  origins: [u8; 2],
  entries: [[Bool; 3]; 2],
) with scenarios {
  [older, newer] = [0, 1].map(at => system_lines(conventions[at], origins[at], entries[at]))
    else panic("there are two")
  start = "{tern([mast])}system s entry gnss "
  with_survey(start + older.join(" "), () => {
    expect run_command("write survey old").exit_code == 0
    for at, line in newer {
      var edited = copy older
      edited[at] = line
      write_file("survey", start + edited.join(" "))
      expect run_command("write survey new").exit_code == 0
      [was, now] = ["old", "new"].map(folder => {
        Set.of((read_file("{folder}/s.csv") else "").lines().map(row => Text(row)))
      }) else panic("there are two")

      expect run_command("back survey old/s.csv").exit_code == if was == now { 0 } else { 1 }
    }
  })
}

test "back refuses a survey whose routes disagree, though its settings match" with scenarios {
  with_survey(fixed_ship, () => {
    expect run_command("write survey out").exit_code == 0
    write_file("survey", fixed_ship + tolerance + "\ncheck mast from granite 20 m up")
    result = run_command("back survey out/nav.csv")
    expect result.exit_code == 1 and result.stderr.starts_with("Two routes to mast differ by")
    expect not result.stdout.contains("matches")
  })
}

// Places are printed to a tenth of a millimeter, and angles to a thousandth of a degree.
pub fn expect_line_to_say(line: Str, label: Str, frame: Frame) {
  words = line.trim().strip_prefix("{label} ") else panic("'{line}' isn't about {label}")
  printed = Frame.from_words(words.words().list())
  expect distance(printed.at, frame.at) <= 0.000_087
  expect printed.turn_from(frame) <= 0.0015.to_radians()
}

// The settings may be from an older survey, in which one sensor was somewhere else.
test "back prints where the model says that each row leads" (
  shots: [Shot; 4],
  older_shot: Shot?,
  conventions: Conventions,
  origin: u8,
  is_own: Bool,
) with scenarios {
  ship = build(shots)
  older = build([shots[0], shots[1], older_shot else shots[2], shots[3]])
  from = Int(origin) % ship.resting.size
  with_survey(older.with_system(from, is_own, conventions), () => {
    expect run_command("write survey out").exit_code == 0
    write_file("survey", ship.with_system(from, is_own, conventions))
    for folder in ["keel=up/pole=up", "keel=down/pole=up", "keel=up/pole=down"] {
      file = SettingsFile { text: read_file("out/{folder}/s.csv") else "" }
      result = run_command("back survey out/{folder}/s.csv")
      lines = result.stdout.lines()
      var next = 1, differs = false
      for to, row in file.rows() {
        end = file.follow(row, ship.frame(from, folder))
        surveyed = ship.frame(to, folder)
        expect_line_to_say(lines[next], "p{to}", end)
        next += 1
        if lines.get(next) is some(line) and line.contains("but surveyed at") {
          expect_line_to_say(line, "but surveyed at", surveyed)
          next += 1
          differs = true
        } else {
          expect distance(end.at, surveyed.at) <= 3.0.sqrt() * file.half_digit("lengths") + 1e-7
          expect end.turn_from(surveyed) <= 3.01 * file.half_digit("angles")
        }
      }

      expect file.rows().size == ship.resting.size
      expect result.exit_code == if differs { 1 } else { 0 }
      if older_shot is none { expect not differs }
    }
  })
}

test "check prints where the model puts each point" (shots: [Shot; 5]) with scenarios {
  ship = build(shots)
  with_survey(ship.text, () => {
    [resting, keel_down, pole_down] = run_command("check survey").stdout
        .split_text("\n\n")
        .map(part => Text(part))
      else panic("there's a list for each position")
    for (list, folder) in [(resting, ""), (keel_down, "keel=down"), (pole_down, "pole=down")] {
      for point in 0..ship.resting.size {
        line = list.lines().first_where(found => found.starts_with("  p{point} "))
        expect (line is not none) == (folder == "" or ship.is_lowered(point, folder))
        if line is some(found) {
          expect_line_to_say(found, "p{point}", ship.frame(point, folder))
        }
      }
    }
  })
}

const example: Str = embed "../examples/petrel.survey"

test "the example's settings convert back" with scenarios {
  with_survey(example, () => {
    expect run_command("write survey out").exit_code == 0
    for folder in ["drop-keel=flush/pole=stowed", "drop-keel=lowered/pole=deployed"] {
      expect run_command("back survey out/{folder}/navigation.csv").exit_code == 0
      expect run_command("back survey out/{folder}/acoustics.csv").exit_code == 0
    }
  })
}

// It has 34 lines.
const uncalibrated = """
  ship Tern
  reference granite
  tolerance 5 mm, 0.05 deg
  point keel from granite 5 m down
  point hinge from granite 10 m aft, 7 m starboard
  sensor mru from granite 1 m aft, 0.1 deg port-up
  sensor gnss from mru own-axes 8 m forward, 25 m up
  sensor multibeam from keel 17 m forward, 0.45 deg bow-up, 0.2 deg bow-port
  check multibeam from granite 0.46 deg bow-up, 0.21 deg bow-port
  mount pole pivot hinge
    position stowed
    position deployed 90 deg port-up
  sensor usbl from hinge on pole with pole deployed 9 m down
  system acoustics
    origin keel
    axes starboard forward up
    positive starboard-up bow-up bow-starboard
    angles deg 2 places
    order yaw roll pitch
    yaw compass
    entry multibeam
    entry usbl
  system nav
    origin granite
    axes forward starboard down
    positive port-up bow-up bow-starboard
    entry mru
    entry usbl
  system motion
    origin mru own-axes
    axes forward starboard down
    positive port-up bow-up bow-starboard
    entry gnss
    entry multibeam

  """

const patch_tests = """
  calibration 2026-11-02 multibeam in acoustics roll -0.05 deg
  calibration 2026-05-14 usbl in acoustics with pole deployed
    roll 0.15 deg, pitch -0.3 deg, yaw +0.6 deg
  calibration 2026-05-14 multibeam in acoustics yaw 0.5 deg, roll 0.2 deg
  calibration 2026-03-01 mru in nav roll 0.15 deg

  """

test "check lists the calibrations after its tables, which stay as surveyed" with scenarios {
  stdout = """
    From granite, with pole stowed:
      granite     0.0000 m forward   0.0000 m starboard   0.0000 m down
      keel        0.0000 m forward   0.0000 m starboard   5.0000 m down
      hinge      10.0000 m aft       7.0000 m starboard   0.0000 m down
      mru         1.0000 m aft       0.0000 m starboard   0.0000 m down  0.100 deg port-up
      gnss        7.0000 m forward   0.0436 m starboard  25.0000 m up    0.100 deg port-up
      multibeam  17.0000 m forward   0.0000 m starboard   5.0000 m down  0.450 deg bow-up, 0.200 deg bow-port
      usbl       10.0000 m aft      16.0000 m starboard   0.0000 m down  90.000 deg starboard-up

    With pole deployed:
      usbl  10.0000 m aft      7.0000 m starboard  9.0000 m down

    Calibrations:
      2026-03-01 mru: 0.150 deg from its survey
      2026-05-14 usbl: 0.688 deg from its survey
      2026-05-14 multibeam: 0.539 deg from its survey
      2026-11-02 multibeam: 0.522 deg from its survey

    The routes agree within tolerance, with 1 check.

    """
  with_survey(uncalibrated + patch_tests, () => {
    expect run_command("check survey") == CommandResult { stdout }
  })
}

test "every command refuses a mistake in a calibration, even one that it leaves out"
    with scenarios {
  (calibrations, said) = each(
    ("2026-05-14 usbl in nav yaw 0.6 deg", "35: usbl swings on pole, so say 'with pole POSITION'"),
    (
      "2026-03-01 mru in nav roll 0.15 deg\ncalibration 2026-03-01 multibeam in motion pitch 0.002 rad",
      "36: this entry is in mru's own axes, which line 35 also calibrates on 2026-03-01",
    ),
    (
      "2026-05-14 usbl in acoustics with pole stowed yaw 0.6 deg",
      "35: the entry's middle turn, its roll, is beyond 89 deg before the correction",
    ),
  )
  option = each("", " --as-of 2026-01-01")
  expect_mistake("{uncalibrated}calibration {calibrations}", "offsets: survey:{said}\n", option)
}

// The multibeam's check of tilt is 0.014 degrees off, and its calibrations turn it by 0.522.
test "a calibration neither spoils a check of tilt, nor mends one" with scenarios {
  (checked, exit_code) = each(
    ("0.46 deg bow-up, 0.21 deg bow-port", 0),
    ("0.15 deg starboard-up, 0.45 deg bow-up, 0.299 deg bow-starboard", 1),
  )
  text = uncalibrated.replace("0.46 deg bow-up, 0.21 deg bow-port", checked)
  with_survey(text + patch_tests, () => {
    write_file("plain", text)
    for (plain, calibrated) in [
      ("check plain", "check survey"),
      ("write plain a", "write survey b"),
    ] {
      result = run_command(calibrated)
      expect result.exit_code == exit_code and result.stderr == run_command(plain).stderr
    }
  })
}

fn expect_settings(name: Str, settings: Str, stdout: Str) {
  expect run_command("write survey out").exit_code == 0
  expect read_file("out/{name}") == settings
  expect run_command("back survey out/{name}") == CommandResult { stdout }
}

test "the system that was tested gets just its corrections" with scenarios {
  settings = """
    # ship Tern
    # system acoustics
    # calibrated 2026-05-14 usbl
    # calibrated 2026-05-14 multibeam
    # calibrated 2026-11-02 multibeam
    # with pole deployed
    # axes starboard forward up
    # lengths m 3 places
    # angles deg 2 places
    # positive starboard-up bow-up bow-starboard
    # order yaw roll pitch
    # yaw compass
    entry,from,axes,x,y,z,roll,pitch,yaw
    multibeam,keel,ship-axes,0.000,17.000,0.000,0.15,0.45,0.30
    usbl,keel,ship-axes,7.000,-10.000,-4.000,0.15,-0.30,0.60

    """
  stdout = """
    From granite, with pole deployed:
      multibeam  17.0000 m forward  0.0000 m starboard  5.0000 m down  0.150 deg starboard-up, 0.450 deg bow-up, 0.299 deg bow-starboard
      usbl       10.0000 m aft      7.0000 m starboard  9.0000 m down  0.150 deg starboard-up, 0.300 deg bow-down, 0.601 deg bow-starboard

    Every entry matches the survey, within rounding.

    """
  with_survey(
    uncalibrated + patch_tests,
    () => expect_settings("pole=deployed/acoustics.csv", settings, stdout),
  )
}

test "another system gets the calibrated tilt, in another position" with scenarios {
  settings = """
    # ship Tern
    # system nav
    # calibrated 2026-03-01 mru
    # calibrated 2026-05-14 usbl
    # with pole stowed
    # axes forward starboard down
    # lengths m 3 places
    # angles deg 3 places
    # positive port-up bow-up bow-starboard
    # order yaw pitch roll
    # yaw signed
    entry,from,axes,x,y,z,roll,pitch,yaw
    mru,granite,ship-axes,-1.000,0.000,0.000,0.250,0.000,0.000
    usbl,granite,ship-axes,-10.000,16.000,0.000,-90.147,0.601,0.300

    """
  stdout = """
    From granite, with pole stowed:
      mru    1.0000 m aft       0.0000 m starboard  0.0000 m down  0.250 deg port-up
      usbl  10.0000 m aft      16.0000 m starboard  0.0000 m down  90.147 deg starboard-up, 0.601 deg bow-up, 0.300 deg bow-starboard

    Every entry matches the survey, within rounding.

    """
  with_survey(
    uncalibrated + patch_tests,
    () => expect_settings("pole=stowed/nav.csv", settings, stdout),
  )
}

test "an entry in a calibrated sensor's axes uses the calibrated ones" with scenarios {
  settings = """
    # ship Tern
    # system motion
    # calibrated 2026-03-01 mru
    # calibrated 2026-05-14 multibeam
    # calibrated 2026-11-02 multibeam
    # with pole deployed
    # axes forward starboard down
    # lengths m 3 places
    # angles deg 3 places
    # positive port-up bow-up bow-starboard
    # order yaw pitch roll
    # yaw signed
    entry,from,axes,x,y,z,roll,pitch,yaw
    gnss,mru,own-axes,8.000,-0.065,-25.000,-0.150,0.000,0.000
    multibeam,mru,own-axes,18.000,0.022,5.000,-0.400,0.451,0.297

    """
  stdout = """
    From granite, with pole deployed:
      gnss        7.0000 m forward  0.0441 m starboard  25.0000 m up    0.100 deg port-up
      multibeam  17.0000 m forward  0.0002 m starboard   5.0000 m down  0.150 deg starboard-up, 0.450 deg bow-up, 0.299 deg bow-starboard

    Every entry matches the survey, within rounding.

    """
  with_survey(
    uncalibrated + patch_tests,
    () => expect_settings("pole=deployed/motion.csv", settings, stdout),
  )
}

// What acoustics was given before the multibeam's second calibration.
const may_settings = """
  # ship Tern
  # system acoustics
  # calibrated 2026-05-14 usbl
  # calibrated 2026-05-14 multibeam
  # with pole deployed
  # axes starboard forward up
  # lengths m 3 places
  # angles deg 2 places
  # positive starboard-up bow-up bow-starboard
  # order yaw roll pitch
  # yaw compass
  entry,from,axes,x,y,z,roll,pitch,yaw
  multibeam,keel,ship-axes,0.000,17.000,0.000,0.20,0.45,0.30
  usbl,keel,ship-axes,7.000,-10.000,-4.000,0.15,-0.30,0.60

  """

test "back notices settings from before a calibration" with scenarios {
  stdout = """
    From granite, with pole deployed:
      multibeam            17.0000 m forward  0.0000 m starboard  5.0000 m down  0.200 deg starboard-up, 0.450 deg bow-up, 0.298 deg bow-starboard
        but calibrated to  17.0000 m forward  0.0000 m starboard  5.0000 m down  0.150 deg starboard-up, 0.450 deg bow-up, 0.299 deg bow-starboard
      usbl                 10.0000 m aft      7.0000 m starboard  9.0000 m down  0.150 deg starboard-up, 0.300 deg bow-down, 0.601 deg bow-starboard

    """
  stderr = "offsets: 1 entry differs from the survey by more than rounding\n"
  with_survey(uncalibrated + patch_tests, () => {
    write_file("may.csv", may_settings)
    expect run_command("back survey may.csv") == CommandResult { exit_code: 1, stdout, stderr }
  })
}

// The 65 mm is what the old lengths would lead to, in the calibrated axes.
test "back says 'surveyed' of a sensor that's only measured from a calibrated one" with scenarios {
  with_survey(uncalibrated, () => {
    expect run_command("write survey out").exit_code == 0
    write_file("survey", uncalibrated + patch_tests)
    lines = run_command("back survey out/pole=stowed/motion.csv").stdout
      .lines()
      .map(line => { line.words().list().join(" ") })
    expect lines[1] == "gnss 7.0000 m forward 0.1091 m starboard 24.9998 m up 0.250 deg port-up"
    expect lines[2]
      == "but surveyed at 7.0000 m forward 0.0436 m starboard 25.0000 m up 0.100 deg port-up"
    expect lines[4].starts_with("but calibrated to ")
  })
}

test "back passes over what a file says of its calibrations" with scenarios {
  said = each("", "# calibrated 1999-99-99 nobody, twice\n")
  with_survey(uncalibrated + patch_tests, () => {
    expect run_command("write survey out").exit_code == 0
    text = read_file("out/pole=stowed/nav.csv") else ""
    write_file("edited", text.replace("# calibrated 2026-03-01 mru\n", said))
    expect run_command("back survey edited").exit_code == 0
  })
}

test "the drawings stay as surveyed" with scenarios {
  with_survey(
    uncalibrated + "calibration 2026-05-14 multibeam in acoustics yaw 40 deg, pitch 30 deg",
    () => {
      write_file("plain", uncalibrated)
      expect run_command("write survey one").exit_code == 0
      expect run_command("write plain two").exit_code == 0
      name = "pole={each("stowed", "deployed")}/{each("top", "side")}.svg"
      expect read_file("one/{name}") is some(svg) and read_file("two/{name}") == svg
    },
  )
}

test "an older file matches the survey as of its own day" with scenarios {
  stdout = """
    From granite, with pole deployed:
      multibeam  17.0000 m forward  0.0000 m starboard  5.0000 m down  0.200 deg starboard-up, 0.450 deg bow-up, 0.298 deg bow-starboard
      usbl       10.0000 m aft      7.0000 m starboard  9.0000 m down  0.150 deg starboard-up, 0.300 deg bow-down, 0.601 deg bow-starboard

    Every entry matches the survey, within rounding.

    """
  with_survey(uncalibrated + patch_tests, () => {
    write_file("may.csv", may_settings)
    expect run_command("back survey may.csv --as-of 2026-05-14") == CommandResult { stdout }
  })
}

test "--as-of is the same as taking the later calibrations out of the survey" with scenarios {
  day = each("2026-02-28", "2026-03-01", "2026-05-13", "2026-05-14", "2026-11-01", "2026-11-02")
  kept = patch_tests.split_text("calibration ")
    .filter(rest => { rest != "" and rest.first_bytes(10) <= day })
  with_survey(uncalibrated + patch_tests, () => {
    write_file("earlier", uncalibrated + kept.map(rest => "calibration {rest}").join(""))
    write_file("may.csv", may_settings)
    expect run_command("check survey --as-of {day}") == run_command("check earlier")
    expect run_command("back survey may.csv --as-of {day}") == run_command("back earlier may.csv")
    expect run_command("--as-of {day} write survey one").exit_code == 0
    expect run_command("write earlier two").exit_code == 0
    expect read_file("one/checksums.txt") == read_file("two/checksums.txt")
  })
}

test "--as-of takes only a real date" with scenarios {
  day = each("2026-02-29", "2026-5-14", "20260514", "2026-05-14T00:00:00Z", "today", "")
  with_survey(uncalibrated + patch_tests, () => {
    for result in run_every_command(" --as-of={day}") {
      expect result.exit_code == 2 and result.stdout == "" and result.stderr.contains("--as-of")
    }
  })
}
