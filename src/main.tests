// How the tests in commands/ run the program, and a test of the example.
import server/scenarios { CommandResult, read_file, run_command }

// Runs the real main on a simulated machine, whose file `survey` has this text.
pub fn with_survey(text: Str, scene: fn()) {
  scenarios.run(main, autostart: false, files: [("survey", text)], scene)
}

// Runs each command on a survey that none should accept, and expects nothing to be written.
pub fn run_every_command(options: Str = "", settings: Str = "nav.csv") -> List<CommandResult> {
  commands = ["write survey out", "check survey", "back survey {settings}"]
  results = commands.map(command => run_command("{command}{options}"))
  expect read_file("out/checksums.txt") is none
  results
}

pub fn expect_mistake(survey: Str, stderr: Str, options: Str = "") {
  with_survey(survey, () => {
    for result in run_every_command(options) {
      expect result == CommandResult { exit_code: 2, stderr }
    }
  })
}

const example: Str = embed "../examples/petrel.survey"

test "the example's settings convert back" with scenarios {
  with_survey(example, () => {
    expect run_command("write survey out").exit_code == 0
    for folder in ["drop-keel=flush/pole=stowed", "drop-keel=lowered/pole=deployed"] {
      expect run_command("back survey out/{folder}/navigation.csv").exit_code == 0
      expect run_command("back survey out/{folder}/acoustics.csv").exit_code == 0
    }
  })
}
