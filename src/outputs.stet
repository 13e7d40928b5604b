// Which files a survey turns into: a folder for each arrangement of the mounts, such as
// keel=lowered/pole=stowed, that holds every system's settings and the two drawings.
import ./calibration { Calibrated }
import ./drawing { Sheet, View }
import ./layout { Layout }
import ./settings_file
import ./statements { Mistake }
import ./survey { Arrangement, Mount, Survey }

// Each mount multiplies the folders, so thirty of them would fill any disk.
const max_arrangements = 10_000

// Every combination of the mounts' positions.
pub fn arrangements(mounts: [Mount]) -> List<Arrangement> {
  // None is left out.
  claim if succeeds {
    every wanted: Arrangement {
      if fits(wanted, mounts) { result.has(wanted) }
    }
  }

  var combinations: List<Arrangement> = [[]]
  for id, mount in mounts {
    invariant every wanted: Arrangement {
      if fits(wanted, mounts) { combinations.has(wanted[..id]) }
    }

    if combinations.size * mount.positions.size > max_arrangements {
      message = "the mounts have over {max_arrangements.with_commas()} combinations of positions"
      fail Mistake { line: mount.line, message }
    }

    var longer = List<Arrangement>()
    for at, combination in combinations {
      invariant every wanted: Arrangement {
        if fits(wanted, mounts) and combinations[..at].has(wanted[..id]) {
          longer.has(wanted[..id + 1])
        }
      }

      for position in 0..mount.positions.size {
        invariant every wanted: Arrangement {
          if fits(wanted, mounts)
              and (combinations[..at].has(wanted[..id])
                or combination == wanted[..id] and wanted[id] < position) {
            longer.has(wanted[..id + 1])
          }
        }

        longer.push(combination + [position])
      }
    }

    combinations = longer
  }

  combinations
}

// Whether an arrangement gives each mount one of its positions.
spec fn fits(arrangement: [Size], mounts: [Mount]) -> Bool {
  arrangement.size == mounts.size
    and every id, mount in mounts { arrangement[id] < mount.positions.size }
}

// The settings are calibrated, and the drawings are as surveyed.
pub fn each_file<E>(
  survey: Survey,
  layout: Layout,
  calibrated: Calibrated,
  arrangements: [Arrangement],
  add: fn(Str, Str) fails E,
) {
  sheets = View.all.map(view => Sheet(survey, layout, view))
  for arrangement in arrangements {
    var folder = ""
    for id, mount in survey.mounts {
      folder.add("{mount.name}={mount.positions[arrangement[id]].name}/")
    }

    for system in survey.systems {
      settings = settings_file.write(survey, calibrated, system, arrangement)
      add("{folder}{system.name}.csv", settings)
    }

    for sheet in sheets {
      add("{folder}{sheet.view.name}.svg", sheet.draw(survey, layout, arrangement))
    }
  }
}
