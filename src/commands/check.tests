// The places that `check` prints.
import server/scenarios { CommandResult, run_command }
import ../main { with_survey }
import ../model { Frame, Shot, build, distance }
import ./tern { drop_keel, mast, tern }

test "check prints each point's place" with scenarios {
  expected = """
    From granite:
      granite   0.0000 m forward  0.0000 m starboard   0.0000 m down
      mast     10.0000 m forward  0.0000 m starboard  20.0000 m up
      gnss     10.0000 m forward  1.5000 m port       20.0000 m up    2.000 deg bow-down

    """
  with_survey(tern([mast]), () => {
    expect run_command("check survey") == CommandResult { stdout: expected }
  })
}

test "check prints what moves in each other position" with scenarios {
  with_survey(tern([mast, drop_keel]), () => {
    printed = run_command("check survey").stdout
    expect printed.starts_with("From granite, with drop-keel flush:\n")
    expect printed.ends_with(
      "With drop-keel lowered:\n  adcp  4.0000 m forward  0.0000 m starboard  7.8000 m down\n"
    )
  })
}

// Places are printed to a tenth of a millimeter, and angles to a thousandth of a degree.
pub fn expect_line_to_say(line: Str, label: Str, frame: Frame) {
  words = line.trim().strip_prefix("{label} ") else panic("'{line}' isn't about {label}")
  printed = Frame.from_words(words.words().list())
  expect distance(printed.at, frame.at) <= 0.000_087
  expect printed.turn_from(frame) <= 0.0015.to_radians()
}

test "check prints where the model puts each point" (shots: [Shot; 5]) with scenarios {
  ship = build(shots)
  with_survey(ship.text, () => {
    [resting, keel_down, pole_down] = run_command("check survey").stdout
        .split_text("\n\n")
        .map(part => Text(part))
      else panic("there's a list for each position")
    for (list, folder) in [(resting, ""), (keel_down, "keel=down"), (pole_down, "pole=down")] {
      for point in 0..ship.resting.size {
        line = list.lines().first_where(found => found.starts_with("  p{point} "))
        expect (line is not none) == (folder == "" or ship.is_lowered(point, folder))
        if line is some(found) {
          expect_line_to_say(found, "p{point}", ship.frame(point, folder))
        }
      }
    }
  })
}
