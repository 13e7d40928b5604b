// How the tests in commands/ run the program, and tests of the examples.
import server/scenarios { CommandResult, read_file, run_command, write_file }

// Runs the real main on a simulated machine, whose file `survey` has this text.
pub fn with_survey(text: Str, scene: fn()) {
  scenarios.run(main, autostart: false, files: [("survey", text)], scene)
}

// Runs each command on a survey that none should accept, and expects nothing to be written.
pub fn run_every_command(options: Str = "", settings: Str = "nav.csv") -> List<CommandResult> {
  commands = ["write survey out", "check survey", "back survey {settings}"]
  results = commands.map(command => run_command("{command}{options}"))
  expect read_file("out/checksums.txt") is none
  results
}

pub fn expect_mistake(survey: Str, stderr: Str, options: Str = "") {
  with_survey(survey, () => {
    for result in run_every_command(options) {
      expect result == CommandResult { exit_code: 2, stderr }
    }
  })
}

const readme: Str = embed "../README.md"
const readme_survey: Str = embed "../examples/tern.survey"

fn expect_readme_to_show(text: Str) {
  block = text.lines().map(line => if line == "" { "\n" } else { "    {line}\n" }).join("")
  expect text != "" and readme.contains("\n{block}\n")
}

test "the README's example runs as shown" with scenarios {
  scenarios.run(main, autostart: false, files: [("examples/tern.survey", readme_survey)], () => {
    write_file("out/offsets", "")
    expect_readme_to_show(readme_survey)
    commands = readme.lines().filter_map(line => line.strip_prefix("    out/offsets "))
    expect commands.size == 2
    for command in commands { expect_readme_to_show(run_command(command).stdout) }
    for name in ["navigation", "sonar"] {
      expect_readme_to_show(read_file("out/tern/drop-keel=lowered/{name}.csv") else "")
    }
  })
}

const example: Str = embed "../examples/petrel.survey"

test "the example's settings convert back" with scenarios {
  with_survey(example, () => {
    expect run_command("write survey out").exit_code == 0
    for folder in ["drop-keel=flush/pole=stowed", "drop-keel=lowered/pole=deployed"] {
      expect run_command("back survey out/{folder}/navigation.csv").exit_code == 0
      expect run_command("back survey out/{folder}/acoustics.csv").exit_code == 0
    }
  })
}
