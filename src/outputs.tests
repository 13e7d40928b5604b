// Generates a survey as text, and compares every settings file with the plain model.
import ./conventions { Conventions }
import ./helpers { loaded, surveyed }
import ./model { Frame, SettingsFile, Shot, build, dot, moved }

fn expect_row_to_lead_to(target: Frame, start: Frame, file: SettingsFile, row: Str) {
  end = file.follow(row, start)
  for axis in if row.contains("own-axes") { start.axes } else { Frame {}.axes } {
    expect dot(moved(target.at, end.at, -1.0), axis).abs() <= file.half_digit("lengths") + 1e-7
  }

  expect end.turn_from(target) <= 3.0 * file.half_digit("angles") + 1e-12
}

type Count = Int where 2 <= it <= 5

test "each combination of positions is listed once" (counts: [Count; 3]) {
  var text = ""
  for id, count in counts {
    text.add("point p{id} from ref 1 m up on m{id}\nmount m{id} position rest\n")
    for position in 1..count { text.add("  position at{position} {position} m down\n") }
  }

  all = arrangements(surveyed(text).0.mounts)
  expect all.size == counts[0] * counts[1] * counts[2] and Set.of(all).keys().size == all.size
}

test "every entry is where the model puts it, and only a lowered sensor's entries change" (
  shots: [Shot; 5],
  conventions: Conventions,
  origin: u8,
  is_own: Bool,
) {
  ship = build(shots)
  from = Int(origin) % ship.resting.size
  (survey, layout) = loaded(ship.with_system(from, is_own, conventions))
  calibrated = Calibrated(layout, survey.calibrations)
  var files = Map<Text, SettingsFile>()
  each_file(survey, layout, calibrated, arrangements(survey.mounts), (name, text) => {
    if name.ends_with(".csv") { files[name] = SettingsFile { text } }
  })

  expect files.size == 4
  raised = (files.get("keel=up/pole=up/s.csv") else panic("it's missing")).rows()
  for name, file in files {
    expect file.rows().size == ship.resting.size
    for to, row in file.rows() {
      expect_row_to_lead_to(ship.frame(to, name), ship.frame(from, name), file, row)
      is_together =
        ship.carriers[from] == ship.carriers[to] and (is_own or ship.carriers[to] == :keel)
      is_untouched = not ship.is_lowered(from, name) and not ship.is_lowered(to, name)
      has_swung = ship.carriers[from] == :pole and ship.is_lowered(from, name)
      if is_together or is_untouched {
        expect row == raised[to]
      } else if is_own or ship.carriers[to] == :pole or not has_swung {
        // That leaves the ship's axes from an origin that has swung, which may have gone nowhere,
        // or just as far as the keel.
        expect row != raised[to]
      }
    }

    expect settings_file.read_back(survey, calibrated, file.text).rows
      .all(row => row.is_as_surveyed)
  }
}
