// What `back` prints, and which settings it passes.
import server/scenarios { CommandResult, read_file, run_command, write_file }
import ../conventions { Conventions }
import ../conventions_text
import ../main { with_survey }
import ../model { SettingsFile, Shot, build, distance }
import ./check { expect_line_to_say }
import ./tern { drop_keel, fixed_ship, mast, nav, tern, tolerance }

test "back converts settings to places, and notices when the survey has changed" with scenarios {
  stdout = """
    From granite, with drop-keel lowered:
      gnss  10.0000 m forward  1.5000 m port       20.0000 m up    2.000 deg bow-down
      adcp   4.0000 m forward  0.0000 m starboard   7.8000 m down

    Every entry matches the survey, within rounding.

    """
  text = tern([mast, drop_keel, nav("mast")])
  with_survey(text, () => {
    expect run_command("write survey out").exit_code == 0
    expect run_command("back survey out/drop-keel=lowered/nav.csv") == CommandResult { stdout }

    write_file("survey", text.replace("2.8 m down", "2.801 m down"))
    expect run_command("back survey out/drop-keel=flush/nav.csv").exit_code == 0
    result = run_command("back survey out/drop-keel=lowered/nav.csv")
    expect result.exit_code == 1
    expect result.stdout.ends_with(
      "but surveyed at   4.0000 m forward  0.0000 m starboard   7.8010 m down\n"
    )
    expect result.stderr == "offsets: 1 entry differs from the survey by more than rounding\n"
  })
}

const gnss_in_feet: Text = mast.replace("1.5 m port", "3 ft port")

test "back reads a file that was typed by hand, by its own conventions" with scenarios {
  settings = """
    # axes starboard aft up
    # lengths ft 2 places
    # angles rad 4 places
    # positive starboard-up bow-down bow-port
    entry,from,axes,x,y,z,roll,pitch,yaw
    gnss,granite,ship-axes,-3.00,-32.81,65.62,0.0000,0.0349,0.0000
    """
  stdout = """
    From granite:
      gnss  10.0005 m forward  0.9144 m port       20.0010 m up    2.000 deg bow-down

    Every entry matches the survey, within rounding.

    """
  with_survey(tern([tolerance, gnss_in_feet, nav()]), () => {
    write_file("typed", settings)
    expect run_command("back survey typed") == CommandResult { stdout }
  })
}

test "such a file has to have the conventions of any system that it names" with scenarios {
  settings = """
    # ship Tern
    # system nav
    # axes forward starboard up
    # positive port-up bow-up bow-starboard
    entry,from,axes,x,y,z,roll,pitch,yaw
    gnss,granite,ship-axes,10.000,-0.914,20.000,0.000,-2.000,0.000
    """
  stdout = """
    From granite:
      gnss  10.0000 m forward  0.9140 m port       20.0000 m up    2.000 deg bow-down

    """
  with_survey(tern([tolerance, gnss_in_feet, nav()]), () => {
    write_file("typed", settings)
    result = run_command("back survey typed")
    expect result.exit_code == 1 and result.stdout == stdout
    expect result.stderr.starts_with("System nav has 'axes forward starboard down' in the survey.")
  })
}

test "back notices an angle that's one digit off" with scenarios {
  (surveyed, exit_code) = each(("45.04", 0), ("44.96", 0), ("45.06", 1), ("45.1", 1), ("44.9", 1))
  text = fixed_ship + "  angles deg 1 place\nsensor adcp from granite 45 deg bow-starboard"
  with_survey(text, () => {
    expect run_command("write survey out").exit_code == 0
    write_file("survey", text.replace("45 deg", "{surveyed} deg"))
    expect run_command("back survey out/nav.csv").exit_code == exit_code
  })
}

test "back notices settings that aren't the ones their system needs" with scenarios {
  (was, now, said) = each(
    (
      "starboard down",
      "starboard up",
      "System nav has 'axes forward starboard up' in the survey.\n",
    ),
    (
      "origin mast",
      "origin granite",
      "System nav needs gnss from granite ship-axes, which the file lacks.\n"
        + "System nav has no entry for gnss from mast ship-axes in the survey.\n",
    ),
    (
      "point mast",
      "sensor mast",
      "System nav needs mast from mast ship-axes, which the file lacks.\n",
    ),
    ("system nav", "system radar", "The survey has no system named nav.\n"),
  )
  with_survey(fixed_ship, () => {
    expect run_command("write survey out").exit_code == 0
    write_file("survey", fixed_ship.replace(was, now))
    result = run_command("back survey out/nav.csv")
    expect result.exit_code == 1 and not result.stdout.contains("matches")
    expect result.stdout.contains("gnss  10.0000 m forward  1.5000 m port       20.0000 m up")
    expect result.stderr == "{said}\noffsets: these aren't the settings that the survey asks for\n"
  })
}

test "back notices a file that was cut short, unless it names no system" with scenarios {
  (title, exit_code) = each(("# system nav\n", 1), ("", 0))
  with_survey(tern([mast, drop_keel, nav("mast")]), () => {
    expect run_command("write survey out").exit_code == 0
    text = read_file("out/drop-keel=flush/nav.csv") else ""
    write_file("short", text.cut_text("adcp,").0.replace("# system nav\n", title))
    expect run_command("back survey short").exit_code == exit_code
  })
}

// Each of a system's lines, and then whether it has each of three entries.
fn system_lines(conventions: Conventions, origin: u8, entries: [Bool; 3]) -> List<Text> {
  origins = ["mast", "granite", "gnss ship-axes", "gnss own-axes"]
  optional = ["entry mast", "entry gnss from granite", "entry mast from gnss own-axes"]
  conventions_text.lines(conventions)
    + ["origin {origins[Int(origin) % 4]}"]
    + List.filled_by(3, at => if entries[at] { "{optional[at]}" } else { "" })
}

test "after a system is edited, back passes just the file that write would make now" (
  conventions: [Conventions; 2],
  origins: [u8; 2],
  entries: [[Bool; 3]; 2],
) with scenarios {
  [older, newer] = [0, 1].map(at => system_lines(conventions[at], origins[at], entries[at]))
    else panic("there are two")
  start = "{tern([mast])}system s entry gnss "
  with_survey(start + older.join(" "), () => {
    expect run_command("write survey old").exit_code == 0
    for at, line in newer {
      var edited = copy older
      edited[at] = line
      write_file("survey", start + edited.join(" "))
      expect run_command("write survey new").exit_code == 0
      [was, now] = ["old", "new"].map(folder => {
        Set.of((read_file("{folder}/s.csv") else "").lines().map(row => Text(row)))
      }) else panic("there are two")

      expect run_command("back survey old/s.csv").exit_code == if was == now { 0 } else { 1 }
    }
  })
}

test "back refuses a survey whose routes disagree, though its settings match" with scenarios {
  with_survey(fixed_ship, () => {
    expect run_command("write survey out").exit_code == 0
    write_file("survey", fixed_ship + tolerance + "\ncheck mast from granite 20 m up")
    result = run_command("back survey out/nav.csv")
    expect result.exit_code == 1 and result.stderr.starts_with("Two routes to mast differ by")
    expect not result.stdout.contains("matches")
  })
}

// The settings may be from an older survey, in which one sensor was somewhere else.
test "back prints where the model says that each row leads" (
  shots: [Shot; 4],
  older_shot: Shot?,
  conventions: Conventions,
  origin: u8,
  is_own: Bool,
) with scenarios {
  ship = build(shots)
  older = build([shots[0], shots[1], older_shot else shots[2], shots[3]])
  from = Int(origin) % ship.resting.size
  with_survey(older.with_system(from, is_own, conventions), () => {
    expect run_command("write survey out").exit_code == 0
    write_file("survey", ship.with_system(from, is_own, conventions))
    for folder in ["keel=up/pole=up", "keel=down/pole=up", "keel=up/pole=down"] {
      file = SettingsFile { text: read_file("out/{folder}/s.csv") else "" }
      result = run_command("back survey out/{folder}/s.csv")
      lines = result.stdout.lines()
      var next = 1, differs = false
      for to, row in file.rows() {
        end = file.follow(row, ship.frame(from, folder))
        surveyed = ship.frame(to, folder)
        expect_line_to_say(lines[next], "p{to}", end)
        next += 1
        if lines.get(next) is some(line) and line.contains("but surveyed at") {
          expect_line_to_say(line, "but surveyed at", surveyed)
          next += 1
          differs = true
        } else {
          expect distance(end.at, surveyed.at) <= 3.0.sqrt() * file.half_digit("lengths") + 1e-7
          expect end.turn_from(surveyed) <= 3.01 * file.half_digit("angles")
        }
      }

      expect file.rows().size == ship.resting.size
      expect result.exit_code == if differs { 1 } else { 0 }
      if older_shot is none { expect not differs }
    }
  })
}
