// Types into the built program, PROGRAM, on a terminal of its own, and checks what it draws.
// It wins the first hollow, and then waits out a long sitting in the busiest one. It wins again by
// running, runs the whole width of the log, and leaves that long try and takes it up again. Then it
// makes the largest file that there can be, saves over it, and plays eight of those.
import exec
import net
import system
import tasks
import extra/tui

// Plays the program's output on `screen`, which is a terminal emulator, until that shows `text`.
fn wait_for(terminal: net.Conn, edit screen: tui.Pane, text: Str) {
  while not screen.frame(0).text().contains(text) {
    output = tasks.limit_waits(10s, () => terminal.next()) catch _ { none }
    _ = screen.push(output else panic("it didn't show {text}, but {screen.frame(0).text()}"))
  }
}

// Each step is the keys to type, and the text that the screen then has to show.
fn run(command: exec.Command, steps: [(Text, Text)]) {
  options = exec.Start {
    input: :terminal,
    output: :terminal,
    rows: 24,
    columns: 80,
    input_permit: exec.any_input(),
  }

  :started(child) = exec.start(command, options) else panic("it didn't start")
  terminal = Exec.stream(child, :input) else panic("it has no terminal")
  var screen = tui.Pane.new(80, 24, 0)
  for (keys, text) in steps {
    terminal.add(keys.bytes)
    wait_for(terminal, edit screen, text)
  }

  terminal.add("q".bytes)
  wait_for(terminal, edit screen, "Quit?")
  terminal.add("y".bytes)

  // Read to the end, since it can't end while the terminal's buffer is full.
  while tasks.limit_waits(10s, () => terminal.next()) is not none {}
  if not exec.wait_for_end(child) is :exited(0) { panic("it didn't end cleanly") }
}

fn waits(hundreds: Int) -> List<(Text, Text)> {
  List.filled_by(hundreds, at => (".".repeat(100), "turn {(at + 1) * 100}"))
}

fn play_built_in(program: system.Setting) {
  var steps: List<(Text, Text)> = [
    ("", "turn 0"),
    ("dd dddd ......ddddddddddaaaaaaaaaaaaaaaa", "Home in 40 turns!"),
    ("\r", "Too Many Mouths"),
    ("5f", "Forecast"),
  ]
  steps.append(waits(20))
  steps.push(("u", "turn 1999"))
  run("{program}", steps)
}

// The longest run is 18 steps. She has room for it once a row is all wood, and the moss is moved
// out of her reach, to an island at the bottom of the chasm.
fn run_from_edge_to_edge(program: system.Setting) {
  var steps: List<(Text, Text)> = [
    ("", "New Hollow"),
    ("\rD D ....DDAA\x1b[1;2D", "Home in 38 turns!"),
    ("\r", "Won in 38 turns."),
    ("w" + "d.".repeat(10) + "aaasssssM", "Not won yet."),
    ("\rAw", "turn 2"),
  ]
  for hundreds in 1..=5 { steps.push(("DA".repeat(50), "turn {2 + 1800 * hundreds}")) }
  steps.extend([("\x1b", "Not won yet."), ("\r", "turn 9002"), ("\x13", "Saved.")])
  steps.push(("\ru", "turn 8984"))
  run("{program} --make far", steps)
}

// In 100 turns, she lifts eleven of the twelve flakes, sets one at the brink, and crosses.
const last_turns =
  "w d d d d d d aw a a ssa dddd " + ".".repeat(44) + "d".repeat(10) + "a".repeat(16)

fn make_and_play_largest(program: system.Setting) {
  hint = "a".repeat(78) + " " + "b".repeat(78)
  var making: List<(Text, Text)> = [
    ("", "New Hollow"),
    ("wododododododoawoaoao", "Body 125   Not won yet."),
    ("t1234567890\t{hint}\r", "Workshop   New Hollow1234567890"),
    ("\r", "turn 0"),
  ]
  making.append(waits(9))
  making.extend([(last_turns, "Home in 1000 turns!"), ("\r", "Won in 1000 turns.")])
  for _ in 0..5 {
    making.extend([("+-".repeat(50) + "+", "Body 130"), ("-", "Body 125")])
  }

  for _ in 0..4 {
    making.extend([("u".repeat(101), "Body 130"), ("u", "Body 125")])
  }

  making.extend([("u".repeat(102), "Won in 1000 turns."), ("\x13", "Saved.")])
  making.extend([("t\x7f!\r", "unsaved changes"), ("\x13", "no changes")])
  making.extend([("u", "unsaved changes"), ("\x13", "no changes")])
  run("{program} --make big", making)

  var playing: List<(Text, Text)> = [
    ("", "1 2 3 4 5 6 7 8   New Hollow1234567890"),
    ("8", "b".repeat(78)),
  ]
  playing.append(waits(9))
  playing.push((last_turns, "Home in 1000 turns! Its maker took 1000 turns."))
  run("{program} big big big big big big big big", playing)
}

fn main() {
  program = Env.get("PROGRAM") else panic("PROGRAM isn't set")
  play_built_in(program)
  run_from_edge_to_edge(program)
  make_and_play_largest(program)
}
