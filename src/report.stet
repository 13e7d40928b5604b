// What the commands print for a person to read, in words that need no sign convention.
import decimal
import unicode
import ./conventions { Conventions, Directions, Senses }
import ./geometry { Direction, Pose, Sense }
import ./layout { Layout }
import ./survey { Survey, reference }

const ship_conventions = Conventions {
  directions: Directions { x: :forward, y: :starboard, z: :down },
  length_places: 4,
  senses: Senses { roll: :port_up, pitch: :bow_up, yaw: :bow_starboard },
}

// A pose as a survey would give it, leaving out angles that are zero.
fn pose_cells(pose: Pose) -> List<Text> {
  numbers = ship_conventions.numbers(pose)
  var cells = List<Text>()
  for direction in Direction.all {
    count = numbers.lengths[direction.axis]
    if (count >= 0) == direction.is_positive {
      // The padding lines the numbers up in a column that's aligned to the right.
      word = direction.name.pad_end(["forward", "starboard", "down"][direction.axis].size)
      cells.push("{decimal.text(count.abs(), ship_conventions.length_places)} m {word}")
    }
  }

  var angles = List<Text>()
  for sense in Sense.all {
    count = numbers.angles[Int(sense.turn)]
    if count != 0 and (count > 0) == sense.is_positive {
      angles.push("{decimal.text(count.abs(), ship_conventions.angle_places)} deg {sense.word}")
    }
  }

  cells + [angles.join(", ")]
}

fn format_poses(rows: [List<Text>]) -> Text {
  aligned = unicode.format_table(rows, [:left, :right, :right, :right])
  aligned.lines().map(line => "  {line.trim_end()}\n").join("")
}

pub fn places(survey: Survey, layout: Layout) -> Text {
  var rows = List<List<Text>>()
  for id, point in survey.points { rows.push([point.name] + pose_cells(layout.pose(id))) }
  "From {survey.points[reference].name}:\n{format_poses(rows)}"
}
