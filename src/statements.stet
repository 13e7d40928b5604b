// Splits a survey's text into statements, and reads their words. A statement starts at the left
// margin, and goes on through the indented lines below it, as far as a comment at the margin.
import math { tau }
import ./conventions { AngleUnit }
import ./geometry { Direction, LengthUnit, Offset, Order, Sense, Tilt }

// What's wrong with a file. One about the file as a whole has no line.
pub data Mistake { line: Int?, message: Text }

type Word { text: Text, line: Int }

pub type Statement {
  pub readonly keyword: Text,
  pub readonly line: Int,
  words: List<Word> = [],
  words_read: Size = 0,
}

pub fn split(text: Str) -> List<Statement> {
  // `ended_on` is the line of the comment that has ended the last statement.
  var statements = List<Statement>(), ended_on: Int? = none
  for index, line in text.trim_prefix("\u{feff}").lines() {
    if line.starts_with("#") and ended_on is none { ended_on = index + 1 }
    var is_start = not (line.starts_with(" ") or line.starts_with("\t"))
    each_word(line, word => {
      if is_start or statements.is_empty() {
        statements.push(Statement { keyword: word, line: index + 1 })
        ended_on = none
      } else if ended_on is some(comment) {
        message = "the comment on line {comment} ends the statement above it, so comment this line out too, or indent the comment"
        fail Mistake { line: index + 1, message }
      } else {
        statements[statements.size - 1].words.push(Word { text: word, line: index + 1 })
      }

      is_start = false
    })
  }

  statements
}

// The words of a line, as far as any comment.
fn each_word<E>(line: Str, visit: fn(Str) fails E) {
  for spelled in line.cut('#').0.words() {
    // Only a comma after a word is punctuation, so that 1,5 isn't read as two numbers.
    word = spelled.trim_suffix(",")
    if not word.is_empty() { visit(word) }
  }
}

// Starts one with no words, for lines that aren't a survey's. Messages call it by `keyword`.
pub fn Statement.new(keyword: Str, line: Int) -> Statement { Statement { keyword, line } }

pub fn Statement.add_line(edit self, text: Str, line: Int) {
  each_word(text, word => @words.push(Word { text: word, line }))
}

// The line of the word that was read last.
pub fn Statement.current_line(self) -> Int { @words.get(@words_read - 1)?.line else @line }

pub fn Statement.mistake(self, message: Str) -> Mistake {
  Mistake { line: @current_line(), message }
}

// Says what should have been in place of the next word.
pub fn Statement.expected(self, wanted: Str) -> Mistake {
  word = @words.get(@words_read) else return @mistake("expected {wanted}, but found nothing")
  Mistake { line: word.line, message: "expected {wanted}, but found '{word.text}'" }
}

pub fn Statement.lacks(self, example: Str) -> Mistake {
  Mistake { line: @line, message: "this {@keyword} needs a line such as '{example}'" }
}

pub fn Statement.is_finished(self) -> Bool { @words_read == @words.size }

pub fn Statement.finish(self) {
  if not @is_finished() { fail @expected("the end of this {@keyword}") }
}

// Reads the next word if `meaning` understands it.
pub fn Statement.accept_as<T: Owned>(edit self, meaning: fn(Str) -> T?) -> T? {
  word = try @words.get(@words_read)
  value = try meaning(word.text)
  @words_read += 1
  value
}

pub fn Statement.accept(edit self, wanted: Str) -> Bool {
  @accept_as(word => if word == wanted { true } else { none }) else false
}

pub fn Statement.read_as<T: Owned>(edit self, wanted: Str, meaning: fn(Str) -> T?) -> T {
  @accept_as(meaning) else fail @expected(wanted)
}

// Names become the names of files and the cells of spreadsheets, so they're kept plain.
fn is_name(word: Str) -> Bool {
  not word.starts_with("-")
    and word.bytes.all(byte => byte.is_letter() or byte.is_digit() or byte is '-' | '_')
}

pub fn Statement.read_name(edit self) -> Text {
  @read_as("a name made of letters, digits, - and _", word => {
    if is_name(word) { Text(word) } else { none }
  })
}

// Reads free text, which stops at the end of the line so that it can't swallow a statement that was
// indented by mistake.
pub fn Statement.read_rest_of_line(edit self) -> Text {
  line = @current_line()
  rest = @words[@words_read..].filter(word => word.line == line).map(word => word.text)
  @words_read += rest.size
  rest.join(" ")
}

// Fills a slot that may only be given once.
pub fn Statement.set_once<T: Owned>(self, edit slot: T?, what: Str, take value: T) {
  if slot is not none { fail @mistake("{what} is given twice") }
  slot = value
}

// In nanometers.
pub type Length = Int where -geometry.max_length <= it <= geometry.max_length

pub type Amount = length(Length) | radians(F64)

fn finite_number(word: Str) -> F64? {
  number = try word.to_float()
  if number.is_finite() { number } else { none }
}

// Reads a number and its unit, if a number is next.
pub fn Statement.accept_amount(edit self) -> Amount? {
  number = try @accept_as(finite_number)
  if @accept_as(LengthUnit.from_name) is some(unit) {
    length = (number * F64(unit.nanometers)).round()
        .to_int(-geometry.max_length, geometry.max_length)
      else fail @mistake("a length can't be over 10 km")
    return :length(length)
  }

  unit = @read_as("a unit (m, cm, mm, ft, inch, deg or rad)", AngleUnit.from_name)
  if number.abs() > unit.full_turn { fail @mistake("an angle can't be over a full turn") }
  :radians(number / unit.full_turn * tau)
}

pub fn Statement.read_direction(edit self) -> Direction {
  @read_as("forward, aft, starboard, port, down or up", Direction.from_name)
}

pub fn Statement.read_sense(edit self) -> Sense {
  @read_as("port-up, starboard-up, bow-up, bow-down, bow-starboard or bow-port", word => {
    Sense.all.first_where(sense => sense.word == word)
  })
}

// The lengths and angles of one statement, such as `2 m aft, 0.5 deg bow-up`, in any order.
pub data Amounts { lengths: [Int?; 3] = [none; 3], radians: [F64?; 3] = [none; 3] }

// Reads one more, if a number is next.
pub fn Amounts.accept(edit self, edit statement: Statement) -> Bool {
  match statement.accept_amount() else return false {
    :length(length) => {
      direction = statement.read_direction()
      signed = if direction.is_positive { length } else { -length }
      statement.set_once(edit @lengths[direction.axis], "a length on this axis", signed)
    }
    :radians(angle) => {
      sense = statement.read_sense()
      signed = if sense.is_positive { angle } else { -angle }
      statement.set_once(edit @radians[Int(sense.turn)], "the {sense.turn.name}", signed)
    }
  }

  true
}

// Returns none if there were no lengths. Otherwise those that were left out are zero.
pub fn Amounts.offset(self) -> Offset? {
  if @lengths.all(length => length is none) { return none }
  Offset { forward: @lengths[0] else 0, starboard: @lengths[1] else 0, down: @lengths[2] else 0 }
}

// Returns none if there were no angles. Otherwise those that were left out are zero.
pub fn Amounts.tilt(self) -> Tilt? {
  if @radians.all(angle => angle is none) { return none }
  Order.yaw_pitch_roll.tilt([@radians[0] else 0.0, @radians[1] else 0.0, @radians[2] else 0.0])
}
