// Checks are compared with the survey, through any swing, and never change what's written.
import server/scenarios { CommandResult, read_file, run_command, write_file }
import ../conventions { Conventions }
import ../main { run_every_command, with_survey }
import ../model { Shot, build }
import ./tern { fixed_ship, hinge, mast, nav, pole, tern, tolerance }
import ./writing { wrote_both }

test "routes that disagree are reported, and nothing is written" with scenarios {
  stderr = """
    Two routes to gnss differ by 12.00 mm and 0.0000 deg:
      granite > mast (line 3) > gnss (line 4)
          10.0000 m forward  1.5000 m port       20.0000 m up    2.000 deg bow-down
      granite > gnss (line 5)
          10.0120 m forward  1.5000 m port       20.0000 m up    2.000 deg bow-down

    offsets: 1 pair of routes disagrees beyond tolerance, so the survey can't be used

    """
  second_route = "check gnss from granite 10.012 m forward, 1.5 m port, 20 m up"
  with_survey(tern([mast, second_route, tolerance, nav("mast")]), () => {
    expect run_command("write survey out") == CommandResult { exit_code: 1, stderr }
    expect read_file("out/nav.csv") is none
    expect run_command("check survey") is CommandResult { exit_code: 1, stderr: said, .. }
      and said == stderr
  })
}

test "two checks that each pass may disagree with each other" with scenarios {
  checks = """
    check mast from granite 10.004 m forward, 20 m up
    check mast from granite 9.997 m forward, 20 m up
    """
  with_survey(tern([tolerance, mast, checks, nav()]), () => {
    result = run_command("write survey out")
    expect result.exit_code == 1 and result.stdout == ""
    expect result.stderr.starts_with("Two routes to mast differ by 7.00 mm")
  })
}

test "a route within tolerance isn't averaged in" with scenarios {
  second_route = "check mast from granite 10.004 m forward, 20 m up, 0.045 deg bow-up\n"
  with_survey(fixed_ship, () => {
    expect run_command("write survey one").exit_code == 0
    write_file("survey", second_route + fixed_ship + tolerance)
    expect run_command("write survey two").exit_code == 0
    expect read_file("one/checksums.txt") == read_file("two/checksums.txt")
    expect run_command("check survey").stdout.ends_with("within tolerance, with 1 check.\n")
  })
}

// A second measurement of one of the model's sensors, from the reference.
data Recheck { to: u8, tenths_of_mm: [i8; 3], degrees: i8?, is_lowered: Bool, is_at_top: Bool }

// The tolerance is wide enough that every one of these passes, however it tilts what follows.
test "checks change no byte that's written, and no place that's printed" (
  shots: [Shot; 4],
  rechecks: [Recheck; 3],
  conventions: Conventions,
) with scenarios {
  ship = build(shots)
  plain = ship.with_system(2, true, conventions)
  var checked = plain + "tolerance 2000 m, 180 deg\n"
  for recheck in rechecks {
    to = Int(recheck.to) % ship.resting.size
    at = ship.frame(to, if recheck.is_lowered { "keel=down/pole=down" } else { "" }).at
    var line = "check p{to} from ref"
    for axis, way in ["forward", "starboard", "down"] {
      line.add(" {(at[axis] + F64(recheck.tenths_of_mm[axis]) / 1e4).to_fixed(6)} m {way}")
    }

    if recheck.degrees is some(degrees) { line.add(" {degrees} deg bow-up") }
    if recheck.is_lowered { line.add(" with keel down, with pole down") }
    checked = if recheck.is_at_top { "{line}\n{checked}" } else { "{checked}{line}\n" }
  }

  with_survey(plain, () => {
    write_file("checked", checked)
    expect run_command("write survey one").exit_code == 0
    expect run_command("write checked two").exit_code == 0
    expect read_file("one/checksums.txt") is some(list) and read_file("two/checksums.txt") == list
    expect run_command("check checked").stdout
      == run_command("check survey").stdout
        + "\nThe routes agree within tolerance, with 3 checks.\n"
  })
}

// The hinge is on line 4, and its check on line 5.
fn with_hinge_checked(check: Str, rest: Str) -> Text {
  tern([tolerance, hinge, "check hinge from granite {check}", rest, nav()])
}

test "every command reports a hinge whose check moves a sensor too far once it swings"
    with scenarios {
  stderr = """
    Two routes to usbl differ by 5.66 mm, with pole deployed:
      by hinge as surveyed (line 4)
          10.0000 m aft      7.0000 m starboard  9.0000 m down  90.000 deg bow-up
      by hinge as checked (line 5)
          9.9960 m aft      7.0000 m starboard  9.0040 m down  90.000 deg bow-up

    offsets: 1 pair of routes disagrees beyond tolerance, so the survey can't be used

    """
  rest = pole("from granite 19 m aft, 7 m starboard")
  with_survey(with_hinge_checked("9.996 m aft, 7 m starboard", rest), () => {
    write_file("exact", with_hinge_checked("10 m aft, 7 m starboard", rest))
    expect run_command("write exact old").exit_code == 0
    for result in run_every_command(settings: "old/pole=stowed/nav.csv") {
      expect result.exit_code == 1 and result.stderr == stderr
    }
  })
}

const deployed_or_ahead = "position deployed 90 deg bow-up, position ahead 180 deg bow-up"

test "a sensor that's measured while swung may be in doubt at rest" with scenarios {
  rest = pole("from granite with pole ahead 1 m aft, 7 m starboard", deployed_or_ahead)
  with_survey(with_hinge_checked("9.997 m aft, 7 m starboard", rest), () => {
    result = run_command("write survey out")
    expect result.exit_code == 1 and result.stdout == ""
    expect result.stderr.starts_with("Two routes to usbl differ by 6.00 mm, with pole stowed:\n")
  })
}

// The mark ties with the sensor, and is listed first.
test "a hinge's check may move a point on the hull that was measured from its pole" with scenarios {
  mark = "point mark from usbl ship-axes 1 m port on hull with pole ahead\n"
  rest = mark + pole("from granite 19 m aft", deployed_or_ahead)
  with_survey(with_hinge_checked("9.997 m aft, 7 m starboard", rest), () => {
    expect run_command("check survey").stderr
      .starts_with("Two routes to mark differ by 6.00 mm, on the hull:\n")
  })
}

test "a hinge's check passes if it moves no point too far, and changes no file" with scenarios {
  while_deployed = "from granite with pole deployed 10 m aft, 7 m starboard, 9 m down"
  (check, rest, count) = each(
    ("9.9965 m aft, 7.003 m starboard", pole("from granite 19 m aft, 7 m starboard"), 2),
    ("9.996 m aft, 7 m starboard", pole("from hinge 9 m aft"), 2),
    ("9.997 m aft, 7 m starboard", pole(while_deployed, deployed_or_ahead), 3),
  )
  text = with_hinge_checked(check, rest)
  with_survey(text, () => {
    expect run_command("write survey out")
      == CommandResult { stdout: "Wrote out: 1 system, in {count} arrangements of the mounts.\n" }
    write_file("unchecked", text.replace("check hinge", "# check hinge"))
    expect run_command("write unchecked plain").exit_code == 0
    expect read_file("out/checksums.txt") == read_file("plain/checksums.txt")
  })
}

// The deck is on line 4, and the check on line 11.
fn with_hinge_off_deck(usbl: Str, check: Str) -> Text {
  traverse = """
    point deck from granite 4 m aft
    point rail from deck 3 m aft
    point hinge from rail 3 m aft
    """
  half_turn = pole(usbl, "position deployed 180 deg bow-up")
  tern([tolerance, traverse, half_turn, "check {check}", nav()])
}

test "a check of a point that the hinge is measured from is followed through the swing"
    with scenarios {
  stderr = """
    Two routes to usbl differ by 6.00 mm, with pole deployed:
      by deck as surveyed (line 4)
          1.0000 m aft      0.0000 m starboard  0.0000 m down  180.000 deg port-up, 180.000 deg bow-starboard
      by deck as checked (line 11)
          1.0060 m aft      0.0000 m starboard  0.0000 m down  180.000 deg port-up, 180.000 deg bow-starboard

    offsets: 1 pair of routes disagrees beyond tolerance, so the survey can't be used

    """
  with_survey(with_hinge_off_deck("from granite 19 m aft", "deck from granite 4.003 m aft"), () => {
    expect run_command("write survey out") == CommandResult { exit_code: 1, stderr }
    expect read_file("out/checksums.txt") is none
  })
}

test "such a check passes if it moves no point too far" with scenarios {
  (usbl, check) = each(
    ("from granite 19 m aft", "rail from granite 7.0025 m aft"),
    ("from hinge 9 m aft", "deck from granite 4.004 m aft"),
  )
  with_survey(with_hinge_off_deck(usbl, check), () => {
    expect run_command("write survey out") == wrote_both
  })
}
