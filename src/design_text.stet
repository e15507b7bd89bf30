// The text of a hollow's file.
import ./design { Body, Design, Hint, Layout, Marks, Moves, Name }
import ./game { Action }
import ./grid { Spot }
import ./hollow { Mark }

// The first line that's wrong, counting from 1.
pub data Malformed { line: Size, reason: Text }

pub fn Malformed.text(self) -> Text { "line {@line}: {@reason}" }

table Move | symbol: u8 | action: Action {
  up       | '^'        | :step(:up)
  down     | 'v'        | :step(:down)
  left     | '<'        | :step(:left)
  right    | '>'        | :step(:right)
  flake    | 'o'        | :handle_flake
  wait     | '.'        | :wait
}

// The part of a file that's still to be read, and the number of the last line that was.
type Lines { rest: [u8], number: Size = 0 }

fn Lines.fault(self, reason: Str) -> Malformed { Malformed { line: @number, reason } }

// A line that's missing reads as empty.
fn Lines.next(edit self) -> Text {
  (line, after) = @rest.cut('\n')
  @number += 1
  @rest = after else []
  (if after is none { line } else { line.strip_suffix("\r") else line }).utf8_lossy()
}

// What follows the label on the next line.
fn Lines.field(edit self, label: Str) -> Text {
  line = @next()
  line.strip_prefix(label) else fail @fault("Expected a line that starts with \"{label}\".")
}

fn parse_body(digits: Str) -> Body? {
  if digits.starts_with("0") { return none }
  Body.of(try digits.parse_digits(10))
}

fn parse_moves(symbols: Str) -> Moves? {
  var moves = List<Action>()
  for symbol in symbols.bytes {
    moves.push((try Move.all.first_where(move => move.symbol == symbol)).action)
  }

  Moves.of(moves)
}

fn parse_map(edit lines: Lines) -> Marks {
  if lines.next() != "map:" { fail lines.fault("Expected the line \"map:\".") }

  heading = lines.number
  var marks = [Mark.bark; grid.spot_count]
  for y in 0..grid.rows {
    row = lines.next().bytes.map(symbol => Mark.from_symbol(symbol))
    if row.size != grid.columns { fail lines.fault(row_rule) }
    for x in 0..grid.columns {
      marks[Spot { x, y }.index()] = row[x] else fail lines.fault(row_rule)
    }

    if marks.count(mark => mark == :home) > 1 or marks.count(mark => mark == :moss) > 1 {
      fail lines.fault(design.landmark_rule)
    }

    if marks.count(mark => mark == :flake) > design.max_flakes {
      fail lines.fault(design.flake_rule)
    }
  }

  Marks.of(marks) else fail Malformed { line: heading, reason: design.landmark_rule }
}

const row_rule = "The map has to be nine rows of 19 marks, each one of # ~ . H M o"
const solution_rule = "The solution has to be at most 1,000 moves, each one of ^ v < > o ."

pub fn parse(contents: [u8]) -> Design {
  var lines = Lines { rest: contents }
  name = Name.of(lines.field("name: ")) else fail lines.fault(design.name_rule)

  var hint: Hint = ""
  if lines.rest.starts_with("hint:") {
    hint = Hint.of(lines.field("hint: ")) else fail lines.fault(design.hint_rule)
  }

  body = parse_body(lines.field("body: ")) else fail lines.fault(design.body_rule)

  var solution: Moves? = none
  if lines.rest.starts_with("solution:") {
    solution = parse_moves(lines.field("solution: ")) else fail lines.fault(solution_rule)
  }

  marks = parse_map(edit lines)
  if not lines.rest.is_empty() {
    fail Malformed { line: lines.number + 1, reason: "Nothing may follow the map." }
  }

  Design { name, hint, layout: Layout { body, marks }, solution }
}

pub fn write(made: Design) -> Text {
  var text = "name: {made.name}\n"
  if not made.hint.is_empty() { text.add("hint: {made.hint}\n") }
  text.add("body: {made.layout.body}\n")
  if made.solution is some(moves) {
    text.add("solution: ")
    for action in moves {
      move = Move.all.first_where(each => each.action == action) else panic("it has no symbol")
      text.push(move.symbol)
    }

    text.add("\n")
  }

  text + "map:\n" + map_text(made.layout.marks)
}

fn map_text(marks: Marks) -> Text {
  var map = ""
  for y in 0..grid.rows {
    for x in 0..grid.columns { map.push(marks[Spot { x, y }.index()].symbol) }
    map.push('\n')
  }

  map
}
