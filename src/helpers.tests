import ./calibration { Calibrated }
import ./geometry { Offset }
import ./layout { Layout }
import ./survey { PointId, Survey }
import ./survey_file

// The conventions that every system has to give.
pub const signs = "axes forward starboard down, positive port-up bow-up bow-starboard"

pub fn loaded(text: Str) -> (Survey, Layout) {
  survey = survey_file.read(text)
  layout = Layout(survey.points, survey.mounts)
  (survey, layout)
}

// Reads statements that follow two lines, which name the ship and its reference, `ref`.
pub fn surveyed(text: Str) -> (Survey, Layout) { loaded("ship Tern\nreference ref\n{text}") }

// Returns the mistake in those statements, counting lines from the first of them.
pub fn complaint(text: Str) -> Text {
  _ = {
    (survey, layout) = surveyed(text)
    Calibrated(layout, survey.calibrations)
  } catch mistake {
    return if mistake.line is some(line) {
      "{line - 2}: {mistake.message}"
    } else {
      mistake.message
    }
  }

  "accepted"
}

pub fn id_of(survey: Survey, name: Str) -> PointId {
  survey.points.find_where(point => point.name == name) else panic("the test names a point")
}

pub fn millimeters(forward: Int, starboard: Int, down: Int) -> Offset {
  Offset { forward: forward * 1_000_000, starboard: starboard * 1_000_000, down: down * 1_000_000 }
}

pub fn map_three<T: Plain, R: Plain>(items: [T; 3], change: fn(T) -> R) -> [R; 3] {
  [change(items[0]), change(items[1]), change(items[2])]
}
