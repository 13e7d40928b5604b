// These tests run the real main on a simulated machine.
import server/scenarios { CommandResult, run_command }

fn with_survey(text: Str, scene: fn()) {
  scenarios.run(main, autostart: false, files: [("survey", text)], scene)
}

const small_survey = """
  ship Tern
  reference granite
  point mast from granite 10 m forward, 20 m up
  sensor gnss from mast 1.5 m port, 2 deg bow-down

  """

test "check prints each point's place" with scenarios {
  expected = """
    From granite:
      granite   0.0000 m forward  0.0000 m starboard   0.0000 m down
      mast     10.0000 m forward  0.0000 m starboard  20.0000 m up
      gnss     10.0000 m forward  1.5000 m port       20.0000 m up    2.000 deg bow-down

    """
  with_survey(small_survey, () => {
    expect run_command("check survey") == CommandResult { stdout: expected }
  })
}

test "a mistake names its file and line" with scenarios {
  with_survey(small_survey + "sensor wind from mats 1 m up", () => {
    expect run_command("check survey")
      == CommandResult { exit_code: 2, stderr: "offsets: survey:5: there's no point named mats\n" }
    expect run_command("check x")
      == CommandResult { exit_code: 2, stderr: "offsets: x: no such file or folder\n" }
  })
}

const keel = """
  mount keel
    position flush
    position lowered 3 m down
  sensor adcp from granite 5 m down on keel

  """

test "check prints what moves in each other position" with scenarios {
  with_survey(small_survey + keel, () => {
    printed = run_command("check survey").stdout
    expect printed.starts_with("From granite, with keel flush:\n")
    expect printed.ends_with(
      "With keel lowered:\n  adcp  0.0000 m forward  0.0000 m starboard  8.0000 m down\n"
    )
  })
}
