// Generates a survey as text, and compares every settings file with the plain model.
import math { tau }
import ./calibration_model
import ./conventions { Conventions }
import ./conventions_text
import ./helpers { loaded, map_three, surveyed }
import ./model { Frame, SettingsFile, Shot, build, dot, moved, number, size_of }

fn expect_row_to_lead_to(target: Frame, start: Frame, file: SettingsFile, row: Str) {
  end = file.follow(row, start)
  for axis in if row.contains("own-axes") { start.axes } else { Frame {}.axes } {
    expect dot(moved(target.at, end.at, -1.0), axis).abs() <= file.half_digit("lengths") + 1e-7
  }

  expect end.turn_from(target) <= 3.0 * file.half_digit("angles") + 1e-12
}

type Count = Int where 2 <= it <= 5

test "each combination of positions is listed once" (counts: [Count; 3]) {
  var text = ""
  for id, count in counts {
    text.add("point p{id} from ref 1 m up on m{id}\nmount m{id} position rest\n")
    for position in 1..count { text.add("  position at{position} {position} m down\n") }
  }

  all = arrangements(surveyed(text).0.mounts)
  expect all.size == counts[0] * counts[1] * counts[2] and Set.of(all).keys().size == all.size
}

test "every entry is where the model puts it, and only a lowered sensor's entries change" (
  shots: [Shot; 5],
  conventions: Conventions,
  origin: u8,
  is_own: Bool,
) {
  ship = build(shots)
  from = Int(origin) % ship.resting.size
  (survey, layout) = loaded(ship.with_system(from, is_own, conventions))
  calibrated = Calibrated(layout, survey.calibrations)
  var files = Map<Text, SettingsFile>()
  each_file(survey, layout, calibrated, arrangements(survey.mounts), (name, text) => {
    if name.ends_with(".csv") { files[name] = SettingsFile { text } }
  })

  expect files.size == 4
  raised = (files.get("keel=up/pole=up/s.csv") else panic("it's missing")).rows()
  for name, file in files {
    expect file.rows().size == ship.resting.size
    for to, row in file.rows() {
      expect_row_to_lead_to(ship.frame(to, name), ship.frame(from, name), file, row)
      is_together =
        ship.carriers[from] == ship.carriers[to] and (is_own or ship.carriers[to] == :keel)
      is_untouched = not ship.is_lowered(from, name) and not ship.is_lowered(to, name)
      has_swung = ship.carriers[from] == :pole and ship.is_lowered(from, name)
      if is_together or is_untouched {
        expect row == raised[to]
      } else if is_own or ship.carriers[to] == :pole or not has_swung {
        // That leaves the ship's axes from an origin that has swung, which may have gone nowhere,
        // or just as far as the keel.
        expect row != raised[to]
      }
    }

    expect settings_file.read_back(survey, calibrated, file.text).rows
      .all(row => row.is_as_surveyed)
  }
}

// Every file that a survey turns into. Each one of settings has to convert back.
fn files_of(text: Str) -> Map<Text, Text> {
  (survey, layout) = loaded(text)
  calibrated = Calibrated(layout, survey.calibrations)
  var files = Map<Text, Text>()
  each_file(survey, layout, calibrated, arrangements(survey.mounts), (name, contents) => {
    files[name] = contents
  })

  for name, contents in files {
    if not name.ends_with(".csv") { continue }
    expect settings_file.read_back(survey, calibrated, contents).rows.all(row => row.is_as_surveyed)
  }

  files
}

fn settings_in(files: Map<Text, Text>, name: Str) -> SettingsFile {
  SettingsFile { text: files.get(name) else panic("it's missing") }
}

// Each of the two rows is rounded, so together they may be a digit off.
fn expect_row_to_gain(degrees: [F64; 3], sensor: Int, before: SettingsFile, after: SettingsFile) {
  (was, now) = (before.rows()[sensor].split(',').list(), after.rows()[sensor].split(',').list())
  expect now[..6] == was[..6]
  for at, correction in degrees {
    gain = (number(now[6 + at]) - number(was[6 + at])) * size_of(after.comment("angles")[0])
    error = (gain - correction.to_radians()).floor_mod(tau)
    expect min(error, tau - error) <= 2.0 * after.half_digit("angles") + 1e-12
  }
}

data Onboard { conventions: Conventions, origin: u8, is_own: Bool }

data PatchTest {
  sensor: u8,
  system: u8,
  hundredths_of_degree: [i16; 3],
  is_keel_down: Bool,
  is_pole_down: Bool,
  is_at_top: Bool,
}

test "each calibration turns its sensor as the model does, in every system, and changes no more" (
  shots: [Shot; 3],
  systems: [Onboard; 2],
  patch_tests: [PatchTest; 4],
) {
  var ship = build(shots), text = copy ship.text
  origins = systems.map(system => Int(system.origin) % ship.resting.size)
  for id, system in systems {
    axes = if system.is_own { "own-axes" } else { "ship-axes" }
    conventions = conventions_text.lines(system.conventions).join(", ")
    text.add("system s{id} origin p{origins[id]} {axes}, {conventions}\n")
  }

  var before = files_of(text)
  for day, found in patch_tests {
    (sensor, tested) = (Int(found.sensor) % ship.resting.size, Int(found.system) % 2)
    degrees = map_three(found.hundredths_of_degree, count => F64(count) / 100.0)
    keel = if found.is_keel_down { "down" } else { "up" }
    pole = if found.is_pole_down { "down" } else { "up" }
    statement = """
      calibration 2026-05-1{day} p{sensor} in s{tested} with keel {keel} with pole {pole}
        roll {degrees[0]} deg, pitch {degrees[1]} deg, yaw {degrees[2]} deg

      """
    longer = if found.is_at_top { statement + text } else { text + statement }
    tested_name = "keel={keel}/pole={pole}/s{tested}.csv"
    tested_file = settings_in(before, tested_name)
    expected = calibration_model.calibrated(ship, tested_file, tested_name, sensor, degrees)
    if expected is none or systems[tested].is_own and origins[tested] == sensor {
      expect files_of(longer) fails Mistake { .. }
      continue
    }

    ship = expected else panic("that was a mistake")
    after = files_of(longer)
    expect_row_to_gain(degrees, sensor, tested_file, settings_in(after, tested_name))
    expect after.keys() == before.keys()
    for name, contents in after {
      if name.ends_with(".svg") {
        expect before.get(name) == contents
        continue
      }

      id = if name.ends_with("s0.csv") { 0 } else { 1 }
      (file, earlier) = (settings_in(after, name), settings_in(before, name))
      expect file.rows().size == ship.resting.size
      for to, row in file.rows() {
        expect_row_to_lead_to(ship.frame(to, name), ship.frame(origins[id], name), file, row)
        is_in_its_axes = systems[id].is_own and origins[id] == sensor
        if to != sensor and not is_in_its_axes { expect row == earlier.rows()[to] }
      }
    }

    text = longer
    before = after
  }
}
