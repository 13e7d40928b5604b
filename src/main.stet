// The command line. Everything but reading and writing files is in the other modules.
import cli
import error
import io
import system
import time { Date }
import ./calibration { Calibrated }
import ./layout { Layout }
import ./output_folder
import ./outputs
import ./refusal { Refusal }
import ./report
import ./routes
import ./settings_file
import ./statements { Mistake }
import ./survey { Survey }
import ./survey_file

// Nothing is written until the routes have been compared and found to agree.
claim before output_folder.replace(_, _) { routes.disagreements(_, _) returned [] }
claim never uses files except [read_input, output_folder.replace]

// What's written is the survey that was compared, laid out from its points and mounts alone. So no
// check has a part in where anything is.
claim before outputs.each_file(survey, layout, _, _, _) {
  any Layout.new(points, mounts) returned made {
    identical(points, survey.points)
      and identical(mounts, survey.mounts)
      and identical(made, layout)
  }
    and any routes.disagreements(compared, made) returned found {
      identical(compared, survey) and identical(made, layout) and found.is_empty()
    }
}

// Its settings come from that layout and the survey's own calibrations.
claim before outputs.each_file(survey, layout, calibrated, _, _) {
  any calibration.as_of(surveyed, calibrations, _) returned made {
    identical(surveyed, layout)
      and identical(calibrations, survey.calibrations)
      and identical(made, calibrated)
  }
}

// Every command compares the routes as they were surveyed, and never as calibrated.
claim before routes.disagreements(survey, layout) {
  any Layout.new(points, mounts) returned made {
    identical(points, survey.points)
      and identical(mounts, survey.mounts)
      and identical(made, layout)
  }
}

// It's written for the whole list of its mounts' positions.
claim before outputs.each_file(survey, _, _, written, _) {
  any outputs.arrangements(mounts) returned all {
    identical(mounts, survey.mounts) and all == written
  }
}

// Turns one survey of a ship's instruments into settings for each onboard system.
data Options {
  as_of: Date?,  // leave out the calibrations after this day, written YYYY-MM-DD
  command: Command,
}

type Command =
  // print where each point is, and compare the routes
  | check(survey: cli.File)
  // write settings and drawings for every mount position
  | write(survey: cli.File, folder: cli.File)
  // convert a settings file back, and compare it with the survey
  | back(survey: cli.File, settings: cli.File)

Options is cli.Cli { as_of as "--as-of DATE", command as "COMMAND" }

table Trouble  | exit_code: u8 {
  disagreement | 1
  bad_input    | 2
  not_written  | 3
}

data Failure { trouble: Trouble, message: Text }

fn read_input(file: cli.File) -> Text {
  io.read_text(file.path()) catch e { fail Failure { trouble: :bad_input, message: e.unquoted() } }
}

fn mistake_in(file: cli.File, mistake: Mistake) -> Failure {
  line = if mistake.line is some(number) { ":{number}" } else { "" }
  Failure { trouble: :bad_input, message: "{file}{line}: {mistake.message}" }
}

fn load(file: cli.File, as_of: Date?) -> (Survey, Layout, Calibrated) {
  text = read_input(file)
  survey = survey_file.read(text) catch mistake { fail mistake_in(file, mistake) }
  layout = Layout(survey.points, survey.mounts) catch mistake { fail mistake_in(file, mistake) }
  calibrated = calibration.as_of(layout, survey.calibrations, as_of) catch mistake {
    fail mistake_in(file, mistake)
  }

  (survey, layout, calibrated)
}

fn print(text: Str) {
  io.with_stdout(add => add(text)) catch e {
    fail Failure { trouble: :not_written, message: "the output is incomplete: {e.unquoted()}" }
  }
}

fn refuse_disagreements(survey: Survey, layout: Layout) {
  claim if succeeds { routes.disagreements(survey, layout) returned [] }

  found = routes.disagreements(survey, layout) catch too_many {
    point = survey.points[too_many.point].name
    fail Failure {
      trouble: :disagreement,
      message: "the routes to {point} may disagree beyond tolerance, and are too many to compare, so the survey can't be used. Leave out some checks that lead there",
    }
  }

  if found.is_empty() { return }
  for pair in found { io.print_error(report.disagreement(survey, pair)) }
  pairs = found.size.with_noun("pair of routes disagrees", "pairs of routes disagree")
  fail Failure {
    trouble: :disagreement,
    message: "{pairs} beyond tolerance, so the survey can't be used",
  }
}

fn check(file: cli.File, as_of: Date?) {
  (survey, layout, calibrated) = load(file, as_of)
  print(report.places(survey, layout))
  print(report.calibrations(survey, layout, calibrated))
  refuse_disagreements(survey, layout)
  if not survey.checks.is_empty() {
    print(
      "\nThe routes agree within tolerance, with {survey.checks.size.with_noun("check", "checks")}.\n"
    )
  }
}

fn write(file: cli.File, folder: cli.File, as_of: Date?) {
  (survey, layout, calibrated) = load(file, as_of)
  refuse_disagreements(survey, layout)
  arrangements = outputs.arrangements(survey.mounts) catch mistake {
    fail mistake_in(file, mistake)
  }

  output_folder.replace(
    folder.path(),
    add => outputs.each_file(survey, layout, calibrated, arrangements, add),
  ) catch e {
    reason = match e {
      Refusal(refusal) => refusal.message()
      io.Error(failure) => failure.unquoted()
      error.Error(failure) => "{failure}"
    }

    fail Failure { trouble: :not_written, message: "can't write {folder}: {reason}" }
  }

  systems = survey.systems.size.with_noun("system", "systems")
  positions = arrangements.size.with_noun("arrangement", "arrangements")
  print("Wrote {folder}: {systems}, in {positions} of the mounts.\n")
}

fn back(survey_name: cli.File, settings_name: cli.File, as_of: Date?) {
  (survey, layout, calibrated) = load(survey_name, as_of)
  text = read_input(settings_name)
  settings = settings_file.read_back(survey, calibrated, text) catch mistake {
    fail mistake_in(settings_name, mistake)
  }

  print(report.read_back(survey, calibrated, settings))
  refuse_disagreements(survey, layout)
  misfits = settings.misfits(survey)
  if settings.header.system is some(name) and not misfits.is_empty() {
    io.print_error(report.misfits(survey, name, misfits))
    fail Failure {
      trouble: :disagreement,
      message: "these aren't the settings that the survey asks for",
    }
  }

  differing = settings.rows.count(row => not row.is_as_surveyed)
  if differing > 0 {
    entries = differing.with_noun("entry differs", "entries differ")
    fail Failure {
      trouble: :disagreement,
      message: "{entries} from the survey by more than rounding",
    }
  }

  print("\nEvery entry matches the survey, within rounding.\n")
}

fn run(command: Command, as_of: Date?) {
  // No command succeeds unless the routes have been compared and found to agree.
  claim if succeeds { routes.disagreements(_, _) returned [] }

  match command {
    :check(file) => check(file, as_of)
    :write(file, folder) => write(file, folder, as_of)
    :back(file, settings) => back(file, settings, as_of)
  }
}

fn main() -> u8 {
  options = cli.read<Options>("offsets") catch e { return cli.report(e) }
  run(options.command, options.as_of) catch failure {
    return io.report(failure.trouble.exit_code, "offsets: {system.unquoted_line(failure.message)}")
  }

  0
}
