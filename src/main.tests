// These tests run the real main on a fake terminal. Time is simulated, so waiting takes no time.
import sockets { FakeSignals }
import system { FakeDisk, FakeEnv, FakeLog, FakeStdin, FakeStdout }
import unix { FakeTerminal }
import extra/tui { Color, Run }
import ./contrast
import ./grid { Spot }
import ./hollow
import ./hollows
import ./playing
import ./reading
import ./samples { on_fading_bridge }
import ./terrain

with Env = FakeEnv.new(),
  Fs, Disk, FileInfo, FileControl = FakeDisk.new(),
  Log = FakeLog.new(),
  Signals = FakeSignals.new(),
  Stdin = FakeStdin { input: [], stays_open: true },
  Stdout, Console = FakeStdout.new(),
  Terminal = FakeTerminal.new()

test "q asks, y quits, and the terminal is put back" {
  // If the y were lost, the program would rightly keep running.
  run_as_written()
  Stdin.after(1s, "dd")
  Stdin.after(2s, "q")
  Stdin.after(3s, "y")
  expect main() == 0 and Terminal.mode is :normal
  expect Stdout.out.contains("Bridges of Slime") and Stdout.out.contains("Quit?")
}

test "a q that was typed before the first screen doesn't quit" {
  run_as_written()
  Stdin.after(0s, "q")
  Stdin.after(1s, "\x03")
  expect main() == 130
}

// The library has uses of its own for these, which are to redraw and to suspend.
test "Ctrl-L and Ctrl-Z decline to quit, like any other key" {
  run_as_written()
  Stdin.after(1s, "q" + each("\x0c", "\x1a") + "y")
  Stdin.after(2s, "\x03")
  expect main() == 130
}

test "in the help, q quits at once" {
  run_as_written()
  Stdin.after(1s, "?q")
  expect main() == 0
}

test "Ctrl-C always quits at once, and isn't a success" {
  run_as_written()
  Stdin.after(1s, each("", "q", "?") + "\x03")
  expect main() == 130
}

test "the terminal is put back after SIGTERM" {
  run_as_written()  // If the signal were lost, the program would rightly keep running.
  Signals.after(1s, :term)
  _ = main()
  expect Terminal.mode is :normal and Signals.exit_signal == :term
}

test "it says so if there's no terminal" {
  Terminal.attached = false
  expect main() == 1 and Log.lines.any(line => line.contains("can't use the terminal"))
}

type Kind = no_color | colors_16 | colors_256 | true_color

fn settings_of(kind: Kind) -> List<(Str, Str)> {
  match kind {
    :no_color => [("TERM", "xterm-256color"), ("NO_COLOR", "1")]
    :colors_16 => [("TERM", "xterm")]
    :colors_256 => [("TERM", "xterm-256color")]
    :true_color => [("TERM", "xterm-256color"), ("COLORTERM", "truecolor")]
  }
}

// The rows of a terminal of this kind, after these keys.
fn rows_after(keys: Text, kind: Kind) -> List<List<Run>> {
  run_as_written()
  for (name, value) in settings_of(kind) { Env.vars[name] = value }
  Stdin.after(1s, keys)
  Stdin.after(1100ms, "\x03")
  expect main() == 130

  (until_exit, _) = Stdout.out.cut_bytes("\x1b[?1049l")
  var screen = tui.Pane.new(80, 24, 0)
  _ = screen.push(until_exit)
  screen.frame(0).runs()
}

// A glyph in the color of its background can't be told from a space.
fn visible_glyph(glyph: Char, style: tui.Style) -> Char {
  if style.color == style.background and style.color != :usual { ' ' } else { glyph }
}

// What can be seen at a spot: a glyph, and the color behind it.
fn seen_at(rows: [List<Run>], spot: Spot) -> (Char, Color) {
  (column, row) = terrain.cell_of(spot)
  cells = rows[row + 1].flat_map(
    run => run.text.char_list()
      .map(glyph => (visible_glyph(glyph, run.style), run.style.background))
  )
  cells.get(column) else (' ', Color.usual)
}

test "with 16 colors, the knot in Around the Knot doesn't look like a chasm" {
  rows = rows_after("6", :colors_16)
  expect seen_at(rows, Spot { x: 6, y: 3 }) != seen_at(rows, Spot { x: 12, y: 3 })
  expect seen_at(rows, Spot { x: 7, y: 4 }) != seen_at(rows, Spot { x: 12, y: 3 })
}

test "each kind of terminal is sent the kind of color that it has" {
  kind = each(Kind.all)
  title =
    rows_after("", kind)[0].first_where(run => run.text.contains("Slime")) else panic("no title")
  expect match kind {
    :no_color | :colors_16 => title.style.color is :usual
    :colors_256 => title.style.color is :numbered(_)
    :true_color => title.style.color is :rgb(_, _, _)
  }
}

// Textures and edges, which may blend in so long as the ground can still be told apart.
const scenery = " ░▓▀▄"

test "on any terminal, wood, chasm and bark never look alike" {
  set_time_limit(120s)
  at = each(0..hollows.all.size)
  rows = rows_after("{at + 1}", each(Kind.all))
  var ground_of = Map<Text, hollow.Ground>()
  for spot in grid.spots {
    (glyph, background) = seen_at(rows, spot)
    is_covered = glyph != '·' and not scenery.contains("{glyph}")
    if is_covered { continue }

    ground = hollows.all[at].at(spot)
    expect ground_of.get_or_insert("{glyph} on {background}", ground) == ground
  }

  expect ground_of.values().has(:wood) and ground_of.values().has(:bark)
}

// The keys bring up thin tubes, bridges, countdowns, the forecast's marks and the help.
test "on any terminal, nothing but scenery is drawn in the color of its background" {
  set_time_limit(120s)
  keys = each("dd ddddff", "dd dddd ...... d......f", "5dddw s ddd .f", "8ff", "?")
  for row in rows_after(keys, each(Kind.all)) {
    for run in row {
      for glyph in run.text.char_list() {
        expect scenery.contains("{glyph}") or visible_glyph(glyph, run.style) == glyph
      }
    }
  }
}

test "the warning, the forecast's caption and the help's flake can be read on a white terminal" {
  (keys, row, text, ratio) =
    each((on_fading_bridge, 21, "fading!", 4.5), ("f", 21, "Forecast", 4.5), ("?", 7, "(●)", 3.0))
  runs = rows_after(keys, :true_color)[row]
  expect runs.any(run => run.text.contains(text) and contrast.reaches(run.style, ratio))
}

// The keys that bring up each kind of title, status, message and bottom row.
fn keys_for_each_screen() -> List<Text> {
  won = playing.keys_for(playing.solutions[0])
  homeward = won.trim_suffix("a")
  fallen = on_fading_bridge + "..."
  ["", " ", "dd ", "f", "ff", on_fading_bridge, fallen, homeward, won, won + "\r", "q"]
}

// A dim color is whatever the terminal makes of it, and often too pale.
test "in color, all the text around the log can be read on black and on white" {
  set_time_limit(120s)
  rows = rows_after(each(keys_for_each_screen()), each(Kind.colors_256, :true_color))
  expect rows[0].any(run => run.text.contains("Bridges of Slime"))
  for row in [0, 20, 21, 22, 23] {
    expect rows[row].filter(
      run => not run.text.is_blank() and (run.style.dim or not contrast.reaches(run.style, 4.5))
    ) == []
  }
}

test "in color, the help can be read on black and on white" {
  rows = rows_after("?", each(Kind.colors_256, :true_color))
  expect rows[0].any(run => run.text.contains("How to play"))
  for row, runs in rows {
    for column, (glyph, style) in reading.cells_of(runs) {
      is_in_help = 4 <= column <= 75 and 0 <= row <= 22
      is_in_log = not is_in_help and 1 <= row <= 19
      is_sample = reading.is_help_sample(column, row)
      is_border = not is_sample and "╭─╮│╰╯".contains("{glyph}")
      if glyph == ' ' or is_in_log or is_border { continue }

      expect contrast.reaches(style, if is_sample { 3.0 } else { 4.5 })

      // A dialog dims whatever is behind it.
      expect not (is_in_help and style.dim)
    }
  }
}

test "without color, the help's last line is dim, and only she and the bridges are bold in it" {
  rows = rows_after("?", each(Kind.no_color, :colors_16))
  expect rows[21].any(run => run.text.contains("Press Esc") and run.style.dim)
  for row in 6..=12 {
    (glyph, style) = reading.cells_of(rows[row])[7]
    expect style == tui.Style { bold: glyph is 'Ж' | '━' | '3' }
  }
}

test "without color, the labels around the log are dim" {
  rows = rows_after("", each(Kind.no_color, :colors_16))
  for (row, label) in [(0, "2 3"), (0, "turn 0"), (20, "Goal"), (20, "Mold"), (23, "walk")] {
    expect rows[row].any(run => run.text.contains(label) and run.style == tui.Style { dim: true })
  }
}

test "in color, the workshop's text can be read on black and on white" {
  set_time_limit(120s)
  Env.arguments = ["--make", "new.txt"]
  won = "\r" + playing.keys_for(playing.solutions[0])
  keys = each("", "#", "+".repeat(8), "+q", "?q", "t1234567890123\r", "\r", won, won + "\r\x13")
  rows = rows_after(keys, each(Kind.colors_256, :true_color))
  expect rows[0].any(run => run.text.contains("New Hollow"))
  for row in [0, 20, 21, 22, 23] {
    expect rows[row].filter(
      run => not run.text.is_blank() and (run.style.dim or not contrast.reaches(run.style, 4.5))
    ) == []
  }
}
