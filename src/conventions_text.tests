import ./statements

fn read(text: Str) -> Conventions {
  var statement = copy statements.split("system {text}")[0], draft = Draft {}
  while draft.accept(edit statement) {}
  statement.finish()
  draft.finish(statement)
}

fn complaint(text: Str) -> Text {
  _ = read(text) catch mistake { return mistake.message }
  "accepted"
}

test "any conventions read back as they were written" (conventions: Conventions) {
  expect read(lines(conventions).join("\n  ")) == conventions
}

test "only the signs have to be given" {
  expect lines(read("axes port aft up, positive starboard-up bow-up bow-port, lengths mm")) == [
    "axes port aft up",
    "lengths mm 0 places",
    "angles deg 3 places",
    "positive starboard-up bow-up bow-port",
    "order yaw pitch roll",
    "yaw signed",
  ]
  expect complaint("") == "this system needs a line such as 'axes forward starboard down'"
  expect complaint("axes port aft up").contains("such as 'positive ")
}

test "conventions that make no sense are refused" {
  expect complaint("axes port starboard up")
    == "x, y and z have to be at right angles to each other"
  expect complaint("positive bow-up port-up bow-port").starts_with("'positive' takes")
  expect complaint("order yaw yaw roll") == "'order' takes roll, pitch and yaw once each"
  expect complaint("lengths m 6 places") == "a length has 0 to 5 places"
  expect complaint("angles rad -1 places") == "an angle has 0 to 9 places"
  expect complaint("yaw signed yaw compass") == "'yaw' is given twice"
}
