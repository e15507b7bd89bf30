// Helpers for tests that run the whole program on a simulated machine, with a disk and a terminal.
import extra/tui
import server/scenarios { HostProcess, start_command }
import ./main
import ./samples { gap, slip }

// Runs the scene on a machine that has the program, gap.txt and slip.txt.
pub fn with_machine(scene: fn()) {
  scenarios.run(main.main, autostart: false, files: [("gap.txt", gap), ("slip.txt", slip)], scene)
}

pub data Program { process: HostProcess }

pub fn start(arguments: Str) -> Program {
  process = start_command(arguments, has_terminal: true)
  scenarios.wait(1s)
  Program { process }
}

pub fn Program.frame(self) -> tui.Frame {
  var pane = tui.Pane.new(80, 24, 0)
  _ = pane.push(@process.terminal_output().bytes)
  pane.frame(0)
}

pub fn Program.screen(self) -> Text { @frame().text() }

// The two rows of message, as one line.
pub fn Program.message(self) -> Text {
  screen = @screen()
  screen.lines()[21..23].map(line => line.trim()).join(" ").trim()
}

// Types the keys, and returns the screen once they've been handled.
pub fn Program.press(self, keys: Text) -> Text {
  @process.type_text(keys)
  scenarios.wait(100ms)
  @screen()
}

// Returns the screen once it has been drawn at the new size.
pub fn Program.resize(self, columns: Int, rows: Int) -> Text {
  @process.resize(columns, rows)
  @press("")
}

// The bottom row after these keys, which is where a question goes.
pub fn Program.last_row_after(self, keys: Text) -> Text {
  screen = @press(keys)
  screen.lines()[23].trim()
}

pub fn Program.quit(self) {
  @process.type_text("qy")
  expect @process.wait_for_exit(1s) == 0
}

// What the program says as it refuses these arguments, which it does without taking the screen.
pub fn refusal(arguments: Str, exit_code: Int = 1) -> Text {
  at_terminal = start(arguments).process
  expect at_terminal.exit_code() == exit_code and not at_terminal.terminal_output().contains("\x1b")

  outcome = scenarios.run_command(arguments)
  expect outcome.exit_code == exit_code and outcome.stdout == ""
  outcome.stderr.trim_end()
}
