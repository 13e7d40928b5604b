// Reads a survey from its text, and refuses whatever could be taken in two ways.
import ./geometry { Axes }
import ./statements { Amounts, Mistake, Statement }
import ./survey { Measurement, Point, PointId, Survey }

type Keyword = ship | reference | point | sensor

// The names of one kind of thing, numbered in the order that they're declared.
type Names { kind: Text, ids: Map<Text, Size> = Map(), lines: Map<Text, Int> = Map() }

// Some disks don't tell capitals apart, so neither may two names differ only by those.
fn Names.declare(edit self, edit statement: Statement) -> Text {
  name = statement.read_name()
  if @lines.get(name.lower_ascii()) is some(line) {
    fail statement.mistake("there's already a {@kind} named {name}, on line {line}")
  }

  @lines[name.lower_ascii()] = statement.line
  @ids[name] = @ids.size
  name
}

fn Names.read(self, edit statement: Statement) -> Size {
  name = statement.read_name()
  @ids.get(name) else fail statement.mistake("there's no {@kind} named {name}")
}

// Something that's measured from a point, without saying along whose axes.
type UnstatedAxes { from: PointId, line: Int }

type Reader {
  points: List<Point> = [],
  point_names: Names = Names { kind: "point" },
  unstated_axes: List<UnstatedAxes> = [],
}

pub fn read(text: Str) -> Survey {
  var by_keyword = Map<Keyword, List<Statement>>()
  for statement in statements.split(text) {
    keyword = Keyword.from_name(statement.keyword) else {
      keywords = Keyword.all.map(known => known.name).join(", ")
      fail statement.mistake("'{statement.keyword}' isn't one of {keywords}")
    }

    // Points and sensors share their names, and stay in the file's order.
    by_keyword.get_or_insert(if keyword == :sensor { :point } else { keyword }, []).push(statement)
  }

  var reader = Reader {}
  var ship = required(by_keyword, :ship), reference = required(by_keyword, :reference)
  reader.points.push(Point { name: reader.point_names.declare(edit reference) })
  reference.finish()

  // Every name is declared first, so that a statement can use one from further down.
  var points = all_of(by_keyword, :point)
  for edit statement in points {
    name = reader.point_names.declare(edit statement)
    reader.points.push(Point { name, is_sensor: statement.keyword == "sensor" })
  }

  for at, edit statement in points { reader.read_point(at + 1, edit statement) }
  reader.check_axes()
  Survey { ship: ship.read_rest(), points: reader.points }
}

fn all_of(by_keyword: Map<Keyword, List<Statement>>, keyword: Keyword) -> List<Statement> {
  by_keyword.get(keyword) else []
}

fn at_most_one(by_keyword: Map<Keyword, List<Statement>>, keyword: Keyword) -> Statement? {
  found = all_of(by_keyword, keyword)
  if found.get(1) is some(second) { fail second.mistake("{keyword.name} is given twice") }
  found.first()
}

fn required(by_keyword: Map<Keyword, List<Statement>>, keyword: Keyword) -> Statement {
  at_most_one(by_keyword, keyword)
    else fail Mistake { line: none, message: "a survey needs a line '{keyword.name} NAME'" }
}

fn Reader.read_point(edit self, id: PointId, edit statement: Statement) {
  measurement = @read_measurement(edit statement)
  @points[id].measurement = measurement
}

fn Reader.read_measurement(edit self, edit statement: Statement) -> Measurement {
  if not statement.accept("from") { fail statement.expected("'from'") }
  from = @point_names.read(edit statement)
  var amounts = Amounts {}, axes: Axes? = none
  while not statement.is_finished() {
    if amounts.accept(edit statement) { continue }
    stated =
      accept_axes(edit statement) else fail statement.expected("a number, ship-axes or own-axes")
    statement.set_once(edit axes, "the choice of axes", stated)
  }

  if amounts.offset() is none and amounts.tilt() is none {
    fail statement.expected("a length or an angle")
  }

  Measurement {
    line: statement.line,
    from,
    axes: @axes_or_default(axes, from, statement.line),
    offset: amounts.offset(),
    tilt: amounts.tilt(),
  }
}

fn accept_axes(edit statement: Statement) -> Axes? {
  statement.accept_as(word => Axes.all.first_where(axes => axes.word == word))
}

// A level point's own axes are the ship's. `check_axes` refuses the default for any other.
fn Reader.axes_or_default(edit self, stated: Axes?, from: PointId, line: Int) -> Axes {
  if stated is none { @unstated_axes.push(UnstatedAxes { from, line }) }
  stated else :ship
}

fn Reader.may_be_tilted(self, point: Point) -> Bool {
  point.measurement is some(measurement)
    and (measurement.tilt is not none or measurement.axes == :own)
}

// Half a degree of tilt is 26 cm at the top of a 30 m mast, so this is never guessed.
fn Reader.check_axes(self) {
  for unstated in @unstated_axes {
    from = @points[unstated.from]
    if @may_be_tilted(from) {
      message = "{from.name} may be tilted, so say whether this is in ship-axes or own-axes"
      fail Mistake { line: unstated.line, message }
    }
  }
}
