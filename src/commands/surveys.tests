// What a survey has to say, and how every command refuses one that doesn't.
import server/scenarios { CommandResult, run_command }
import ../main { expect_mistake, with_survey }
import ./tern { drop_keel, hinge, mast, nav, pole, tern, tolerance }

test "a mistake names its file and line" with scenarios {
  with_survey(tern([mast, "sensor wind from mats 1 m up"]), () => {
    expect run_command("check survey")
      == CommandResult { exit_code: 2, stderr: "offsets: survey:5: there's no point named mats\n" }
    expect run_command("check x")
      == CommandResult { exit_code: 2, stderr: "offsets: x: no such file or folder\n" }
  })
}

test "every command refuses a point that has 'with' and no 'on'" with scenarios {
  (statement, position) = each(
    ("sensor sounder from keel with drop-keel lowered 3 m forward, 2.8 m down", "lowered"),
    ("point plate from keel with drop-keel flush 3 m forward", "flush"),
  )
  stderr = "offsets: survey:9: this was measured with drop-keel {position}, so say whether this is 'on drop-keel' or 'on hull'\n"
  expect_mistake(tern([tolerance, drop_keel, statement, nav()]), stderr)
}

test "'with' goes with any 'on', and a check needs none" with scenarios {
  statements = """
    sensor sounder from keel on drop-keel with drop-keel lowered 3 m forward, 2.8 m down
    point mark from keel on hull with drop-keel lowered 2 m aft
    check mark from granite with drop-keel lowered 2 m aft, 5.001 m down
    """
  stdout = """
    From granite, with drop-keel flush:
      granite  0.0000 m forward  0.0000 m starboard  0.0000 m down
      keel     0.0000 m forward  0.0000 m starboard  5.0000 m down
      adcp     4.0000 m forward  0.0000 m starboard  5.0000 m down
      sounder  3.0000 m forward  0.0000 m starboard  5.0000 m down
      mark     2.0000 m aft      0.0000 m starboard  5.0000 m down

    With drop-keel lowered:
      adcp     4.0000 m forward  0.0000 m starboard  7.8000 m down
      sounder  3.0000 m forward  0.0000 m starboard  7.8000 m down

    The routes agree within tolerance, with 1 check.

    """
  with_survey(tern([tolerance, drop_keel, statements, nav()]), () => {
    expect run_command("check survey") == CommandResult { stdout }
  })
}

test "every command refuses a sensor that's measured from a hinge and has no 'on'" with scenarios {
  stderr =
    "offsets: survey:9: hinge is the pivot of pole, so say whether this is 'on pole' or 'on hull'\n"
  ctd = "sensor ctd from hinge 8 m aft"
  expect_mistake(tern([tolerance, hinge, pole("from hinge 9 m aft"), ctd, nav()]), stderr)
}

test "that refusal offers each mount that swings about the hinge" with scenarios {
  arm = """
    mount arm pivot hinge position in position out 90 deg bow-port
    sensor camera from hinge on arm 2 m aft
    sensor ctd from hinge 8 m aft
    """
  stderr = "offsets: survey:11: hinge is the pivot of pole and hinge is the pivot of arm, so say whether this is 'on pole', 'on arm' or 'on hull'\n"
  expect_mistake(tern([tolerance, hinge, pole("from hinge 9 m aft"), arm, nav()]), stderr)
}

test "from a hinge any 'on' will do, and a check or the next point needs none" with scenarios {
  statements = """
    sensor ctd from hinge on pole 8 m aft
    point mark from hinge on hull 2 m forward
    sensor wind from mark 3 m up
    check wind from hinge 2 m forward, 3.001 m up
    """
  stdout = """
    From granite, with pole stowed:
      granite   0.0000 m forward  0.0000 m starboard  0.0000 m down
      hinge    10.0000 m aft      7.0000 m starboard  0.0000 m down
      usbl     19.0000 m aft      7.0000 m starboard  0.0000 m down
      ctd      18.0000 m aft      7.0000 m starboard  0.0000 m down
      mark      8.0000 m aft      7.0000 m starboard  0.0000 m down
      wind      8.0000 m aft      7.0000 m starboard  3.0000 m up

    With pole deployed:
      usbl  10.0000 m aft      7.0000 m starboard  9.0000 m down  90.000 deg bow-up
      ctd   10.0000 m aft      7.0000 m starboard  8.0000 m down  90.000 deg bow-up

    The routes agree within tolerance, with 1 check.

    """
  with_survey(tern([tolerance, hinge, pole("from hinge 9 m aft"), statements, nav()]), () => {
    expect run_command("check survey") == CommandResult { stdout }
  })
}

test "every command refuses the lines that a commented-out statement leaves behind" with scenarios {
  sensors = """
    sensor gnss from granite 20 m up
    #sensor mru from granite
      0.4 m aft, 0.5 deg port-up
    """
  calibrations = """
    sensor mru from granite 1 m aft
    calibration 2026-05-14 mru in nav roll 0.1 deg

    # calibration 2026-11-02 mru in nav

      # the second patch test
      yaw 0.5 deg
    """
  (text, line, comment) = each(
    (tern([tolerance, sensors, nav()]), 6, 5),
    (tern([tolerance, nav(), calibrations]), 14, 11),
  )
  stderr = "offsets: survey:{line}: the comment on line {comment} ends the statement above it, so comment this line out too, or indent the comment\n"
  expect_mistake(text, stderr)
}

test "blank lines and indented comments end no statement" with scenarios {
  statements = """
    sensor gnss from granite
      # 19 m up

      20 m up
    #sensor mru from granite
    #  0.4 m aft, 0.5 deg port-up
      # taken off in May

    sensor wind from granite  # the new one
      3 m forward
    """
  stdout = """
    From granite:
      granite  0.0000 m forward  0.0000 m starboard   0.0000 m down
      gnss     0.0000 m forward  0.0000 m starboard  20.0000 m up
      wind     3.0000 m forward  0.0000 m starboard   0.0000 m down

    """
  with_survey(tern([tolerance, statements, nav()]), () => {
    expect run_command("check survey") == CommandResult { stdout }
  })
}
