// Chains a survey's measurements together, to find each point's place from the reference.
import graph
import ./geometry { Direction, Pose }
import ./statements { Mistake }
import ./survey { Point, PointId }

pub type Layout { poses: List<Pose> }

pub fn Layout.new(points: [Point]) -> Layout {
  var layout = Layout { poses: List.filled(points.size, Pose {}) }
  for id in placing_order(points) {
    point = points[id]
    measurement = point.measurement else continue
    pose = layout.poses[measurement.from].follow(measurement.pose(), measurement.axes)
    if Direction.all.any(direction => pose.at.along(direction) > geometry.max_length) {
      fail Mistake {
        line: measurement.line,
        message: "{point.name} is over 10 km from the reference",
      }
    }

    layout.poses[id] = pose
  }

  layout
}

// Puts each point after those that it's found from.
fn placing_order(points: [Point]) -> List<u32> {
  needs = graph.Graph.of(points, (edit edges, point) => {
    if point.measurement is some(measurement) { edges.add(measurement.from) }
  })

  needs.reverse_toposort() catch cycle {
    names = cycle.nodes.map(id => points[id].name).join(" needs ")
    first = points[cycle.nodes[0]]
    message = "{names} needs {first.name}, so none of them is tied to the reference"
    fail Mistake { line: first.measurement?.line, message }
  }
}

pub fn Layout.pose(self, point: PointId) -> Pose { @poses[point] }
