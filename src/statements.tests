fn amounts(text: Str) -> Amounts {
  var statement = copy split("point {text}")[0], found = Amounts {}
  while found.accept(edit statement) {}
  statement.finish()
  found
}

fn complaint(text: Str) -> Text {
  _ = amounts(text) catch mistake { return "{mistake.line else 0}: {mistake.message}" }
  "accepted"
}

test "indented lines continue a statement, past indented comments and blank lines" {
  var statements = split("\u{feff}# title\r\nship A, B # C\r\n\r\n # more\n\tD\npoint")
  expect statements.map(found => (found.keyword, found.line)) == [("ship", 2), ("point", 6)]
  expect statements[0].read_rest_of_line() == "A B"
  expect statements[0].accept("D") and statements[0].is_finished()
}

test "a comment at the top has no statement to end" {
  expect split("# title\n  ship A\n  B").map(found => (found.keyword, found.words.size))
    == [("ship", 2)]
}

// A line of a survey, where N stands for its number.
table Line        | text: Str {
  first           | "sN"
  noted_first     | "sN # wN"
  further         | "  wN"
  tabbed_further  | "\twN, # note"
  commented_first | "#sN"
  bare_comment    | "#"
  inner_comment   | "  # wN"
  blank           | ""
  spaces          | " \t"
  comma           | "  ,"
}

// An indented line belongs to the nearest line above it that's at the margin.
test "a statement gets just its own lines, and a comment's are refused" (lines: List<Line>) {
  var text = "s1\n", owner: Int? = 1, owned = Map.of_pairs([(1, List<Text>())])
  var first_orphan: Int? = none
  for at, line in lines {
    number = at + 2
    text.add(line.text.replace("N", "{number}") + if at % 3 == 0 { "\r\n" } else { "\n" })
    match line {
      :first | :noted_first => {
        owner = number
        owned[number] = []
      }
      :commented_first | :bare_comment => owner = none
      :further | :tabbed_further => if owner is some(start) {
        owned.get_or_insert(start, []).push("w{number}")
      } else {
        first_orphan = first_orphan else number
      }
      :inner_comment | :blank | :spaces | :comma => {}
    }
  }

  found = split(text) catch mistake {
    expect first_orphan is not none and mistake.line == first_orphan
    return
  }

  expect found.map(statement => (statement.line, statement.words.map(word => word.text)))
    == owned.map((start, words) => (start, words))
  expect first_orphan is none
}

test "lengths are exact in every unit" {
  expect amounts("1.0005 m aft, 2 ft port, -3 inch up").offset()
    == Offset { forward: -1_000_500_000, starboard: -609_600_000, down: 76_200_000 }
  expect amounts("7 mm down 0.1 cm forward").offset()
    == Offset { forward: 1_000_000, down: 7_000_000 }
  expect amounts("1 deg bow-up").offset() is none
}

test "angles are applied as yaw, pitch and roll, however they're listed" {
  tilt = amounts("0.1 rad starboard-up, 0.3 rad bow-starboard, 0.2 rad bow-up").tilt()
  expected = Order.yaw_pitch_roll.tilt([-0.1, 0.2, 0.3])
  expect tilt is some(found) and geometry.degrees_between(found, expected) < 1e-12
  expect amounts("1 m up").tilt() is none
}

test "a doubtful amount is refused, with its line" {
  expect complaint("1 m up\n 2 m down") == "2: a length on this axis is given twice"
  expect complaint("1 deg bow-up 1 deg bow-down") == "1: the pitch is given twice"
  expect complaint("1,5 m up") == "1: expected the end of this point, but found '1,5'"
  expect complaint("nan m up") == "1: expected the end of this point, but found 'nan'"
  expect complaint("1 up") == "1: expected a unit (m, cm, mm, ft, inch, deg or rad), but found 'up'"
  expect complaint("1 m")
    == "1: expected forward, aft, starboard, port, down or up, but found nothing"
  expect complaint("1e30 m up") == "1: a length can't be over 10 km"
  expect complaint("361 deg bow-up") == "1: an angle can't be over a full turn"
}

test "a name can't be a path or a formula" {
  var statement = copy split("point {each("a/b", "..", "=a", "-a", "é")}")[0]
  expect statement.read_name() fails Mistake { .. }
}
