// Which files a survey turns into: a folder for each arrangement of the mounts, such as
// keel=lowered/pole=stowed, that holds every system's settings and the two drawings.
import ./drawing { Sheet, View }
import ./layout { Layout }
import ./settings_file
import ./statements { Mistake }
import ./survey { Arrangement, Mount, Survey }

// Each mount multiplies the folders, so thirty of them would fill any disk.
const max_arrangements = 10_000

// Every combination of the mounts' positions.
pub fn arrangements(mounts: [Mount]) -> List<Arrangement> {
  var combinations: List<Arrangement> = [[]]
  for mount in mounts {
    if combinations.size * mount.positions.size > max_arrangements {
      message = "the mounts have over {max_arrangements.with_commas()} combinations of positions"
      fail Mistake { line: mount.line, message }
    }

    var longer = List<Arrangement>()
    for combination in combinations {
      for position in 0..mount.positions.size { longer.push(combination + [position]) }
    }

    combinations = longer
  }

  combinations
}

pub fn each_file<E>(
  survey: Survey,
  layout: Layout,
  arrangements: [Arrangement],
  add: fn(Str, Str) fails E,
) {
  sheets = View.all.map(view => Sheet(survey, layout, view))
  for arrangement in arrangements {
    var folder = ""
    for id, mount in survey.mounts {
      folder.add("{mount.name}={mount.positions[arrangement[id]].name}/")
    }

    for system in survey.systems {
      add("{folder}{system.name}.csv", settings_file.write(survey, layout, system, arrangement))
    }

    for sheet in sheets {
      add("{folder}{sheet.view.name}.svg", sheet.draw(survey, layout, arrangement))
    }
  }
}
