import ./hollow { Hollow }
import ./hollows
import ./playing
import ./samples { gap, gap_with, hint_line, long_win_moves, solution_line }

test "a file gives a name, a hint, a body, a solution and a map" {
  made = parse(gap)
  expect made.hollow()
    == Hollow { ..hollows.all[0], name: "The Narrow Gap", hint: "Bring the flakes closer." }
  expect made.solution == long_win_moves.bytes.map(move => playing.action_of(move))
  expect write(made) == gap
}

test "each move is read as what it is" {
  expect parse(gap_with(long_win_moves, "^v<>o.")).solution
    == [:step(:up), :step(:down), :step(:left), :step(:right), :handle_flake, :wait]
}

test "lines may end with CRLF, and the last needn't end at all" {
  expect parse(each(gap.replace("\n", "\r\n"), gap.trim_suffix("\n"))) == parse(gap)
}

test "the hint and the solution are optional" {
  text = gap.replace(hint_line, each("", hint_line)).replace(solution_line, each("", solution_line))
  expect write(parse(text)) == text
  expect parse(gap_with(hint_line, "hint: \n")) == parse(gap_with(hint_line, ""))
}

const old_hint = "Bring the flakes closer."

test "a file at each limit is written back as it was read" {
  text = each(
    gap_with("The Narrow Gap", "x"),
    gap_with("The Narrow Gap", "  name: ~ twenty!!  "),
    gap_with(old_hint, "a".repeat(78) + " " + "b".repeat(78)),
    gap_with(old_hint, " "),
    gap_with("125", "1"),
    gap_with("125", "999"),
    gap_with(long_win_moves, ""),
    gap_with(long_win_moves, ".".repeat(1000)),
    gap_with("#####..~~~~...#####", "oooooooooo~...#####"),
  )
  expect write(parse(text)) == text
}

fn faulty_line(contents: [u8]) -> Int? {
  _ = parse(contents) catch e { return e.line }
  none
}

test "anything else is malformed, and its first bad line is named" {
  (before, after, line) = each(
    (gap, "", 1),
    ("name: ", "\u{feff}name: ", 1),
    ("name: ", "name:", 1),
    ("name: ", "Name: ", 1),
    ("The Narrow Gap", "", 1),
    ("The Narrow Gap", "x".repeat(21), 1),
    ("Narrow", "Narr\x1b[2J", 1),
    ("Narrow", "Närrow", 1),
    ("Gap\n", "Gap\r\r\n", 1),
    ("Gap\n", "Gap\n\n", 2),
    ("closer", "\tcloser", 2),
    ("closer", "\x7f", 2),
    (old_hint, "a".repeat(157), 2),
    (old_hint, ("a".repeat(40) + " ").repeat(3), 2),
    (old_hint, " ".repeat(158), 2),
    (hint_line, hint_line + hint_line, 3),
    ("body: 125\n", "", 3),
    ("125", "0", 3),
    ("125", "1000", 3),
    ("125", "9".repeat(30), 3),
    ("125", "+125", 3),
    ("125", "012", 3),
    ("125", "125 ", 3),
    ("125", "", 3),
    (hint_line + "body: 125\n", "body: 125\n" + hint_line, 3),
    (long_win_moves, "wasd", 4),
    (long_win_moves, ".".repeat(1001), 4),
    ("map:\n", "", 5),
    ("map:", "map: ", 5),
    ("H", ".", 5),
    ("M", ".", 5),
    ("M", "X", 10),
    ("M", " ", 10),
    ("M.", "M", 10),
    ("M.", "M..", 10),
    ("M.", "MM", 10),
    ("####..~~~~~~", "####H.~~~~~~", 14),
    ("#####..~~~~...#####", "ooooooooooo...#####", 10),
    ("####..~~~~~~..#####\n", "", 14),
    ("~~~~~~..#####\n", "~~~~~~..#####\r", 14),
    ("~~~~~~..#####\n", "~~~~~~..#####\n\n", 15),
  )
  expect faulty_line(gap_with(before, after)) == line
}

test "a file with one byte changed is faulted near that byte, or else read just as it stands" (
  at: u16,
  byte: u8,
) {
  var contents = copy gap.bytes
  place = at % contents.size
  contents[place] = byte
  changed = 1 + contents[..place].count(each => each == '\n')
  if faulty_line(contents) is some(line) {
    // A home or a moss that's lost or doubled may only show at the map's heading or at its own row.
    expect line == changed or line == changed + 1 or line is 5 | 10
  } else {
    expect write(parse(contents)).bytes == contents.replace("\r\n", "\n")
  }
}

fn printable(codes: [u8]) -> Text { codes.map(code => "{Char(' ' + code % 95)}").join("") }

test "any design is read back as it was written" (
  name: List<u8>,
  hint: List<u8>,
  body: Body,
  solution: Moves?,
  swaps: List<(grid.SpotIndex, grid.SpotIndex)>,
) {
  var marks: [Mark; grid.spot_count] = parse(gap).layout.marks
  for (one, other) in swaps { marks.swap(one, other) }

  made = Design {
    name: Name.of(printable(name.first_items(20))) else "?",
    hint: Hint.of(printable(hint)) else "",
    layout: Layout { body, marks },
    solution,
  }

  expect parse(write(made)) == made
}
