// One system's settings for one arrangement of the mounts: a CSV file below a few comments, which
// say how to read it.
import decimal
import ./conventions_text
import ./layout { Layout }
import ./survey { Arrangement, Entry, Survey, System }

const column_names = "entry,from,axes,x,y,z,roll,pitch,yaw"

pub fn write(survey: Survey, layout: Layout, system: System, arrangement: Arrangement) -> Text {
  var text = "# ship {survey.ship}\n# system {system.name}\n"
  for id, mount in survey.mounts {
    text.add("# with {mount.name} {mount.positions[arrangement[id]].name}\n")
  }

  for line in conventions_text.lines(system.conventions) { text.add("# {line}\n") }
  text.add("{column_names}\n")
  for entry in system.entries { text.add(row(survey, layout, system, entry, arrangement)) }
  text
}

// No cell needs quotes, since names are plain.
fn row(
  survey: Survey,
  layout: Layout,
  system: System,
  entry: Entry,
  arrangement: Arrangement,
) -> Text {
  numbers = system.conventions.numbers(layout.measure(entry, arrangement))
  var text = "{survey.points[entry.to].name},{survey.points[entry.from].name},{entry.axes.word}"
  for length in numbers.lengths {
    text.add(",{decimal.text(length, system.conventions.length_places)}")
  }

  for angle in numbers.angles {
    text.add(",{decimal.text(angle, system.conventions.angle_places)}")
  }

  text + "\n"
}
