// bridges-of-slime
//
// Runs the game on the terminal until the player quits.
import cli
import colors { ColorSupport }
import io
import screen_io { ScreenIo }
import system
import terminal
import extra/term_ui as ui
import ./app { App }
import ./design_file
import ./design_text { Malformed }
import ./hollow { Hollow }
import ./ink
import ./vetting { Unfair }
import ./play_view { PlayScreen }
import ./workshop
import ./workshop_view { Bench }

// Guide a springtail through a rotten log, on bridges that a slime mold grows between oat flakes.
data Options {
  files: List<cli.File>,  // hollows to play in place of the built-in ones
  make: cli.File?,        // open this hollow in the workshop, or start a new one
}
  where files.size <= app.max_hollows, "at most eight hollows can be played at once",
    make is none or files.is_empty(), "--make takes just one file"

Options is cli.Cli { files as "FILE", make as "--make FILE" }

// How long the program has to finish after a signal such as SIGTERM.
const time_to_stop = 5s

// Sixteen colors have no shades for the log, and would turn its bark as black as a chasm. The
// textures show it better with no color at all.
fn palette_for(support: ColorSupport) -> ColorSupport {
  if support == :ansi16 { :no_color } else { support }
}

// Takes over the terminal, runs the view until it ends, and then puts the terminal back. The view
// is told whether the terminal has color. Returns the exit code.
fn run_on_screen<S: Copy + Owned>(
  edit state: S,
  show: concurrent fn(edit S, edit ui.ViewProvider, Bool),
) -> u8 {
  (ending, received) = terminal.full_screen(time_to_stop, screen => with ScreenIo = screen.io() {
    palette = palette_for(ScreenIo.palette())
    options = ui.Options { theme: ink.theme, uses_mouse: false, palette }
    ui.run(edit state, options, (edit draft, edit provider) => {
      show(edit draft, edit provider, palette is :ansi256 | :true_color)
    })
  }) catch e {
    return io.report(1, "bridges-of-slime: can't use the terminal: {e}")
  }

  // If a signal stopped the program, it exits by that signal once main has returned.
  if received is some(signal) { Signals.exit_with_signal(signal) }
  match ending {
    :quit => 0
    :interrupted => 130  // as a shell reports Ctrl-C
  }
}

fn refuse(file: cli.File, reason: Text) -> u8 {
  io.report(1, "bridges-of-slime: {file}: {system.unquoted_line(reason)}")
}

fn play(files: [cli.File]) -> u8 {
  claim never uses files except [design_file.read]

  var places = List<Hollow>()
  for file in files {
    places.push(vetting.playable(design_text.parse(design_file.read(file.path())))) catch e {
      return refuse(file, match e {
        io.Error(failure) => "{failure.reason}"
        Malformed(fault) => fault.text()
        Unfair(fault) => fault.reason()
      })
    }
  }

  var state = PlayScreen.new(if places.is_empty() { App.new() } else { App.new(places) })
  run_on_screen(edit state, (edit draft, edit provider, has_color) => with ui.View = edit provider {
    play_view.show(edit draft, has_color)
  })
}

fn make(file: cli.File) -> u8 {
  claim never uses files except [design_file.read, design_file.look, workshop.Workshop.save]

  path = file.path()
  contents: List<u8>? = design_file.read(path) catch e {
    if e.reason is :missing { none } else { return refuse(file, "{e.reason}") }
  }

  var bench = Bench.new(contents) catch fault { return refuse(file, fault.text()) }
  run_on_screen(edit bench, (edit draft, edit provider, has_color) => with ui.View = edit provider {
    workshop_view.show(edit draft, path, has_color)
  })
}

pub fn main() -> u8 {
  options = cli.read<Options>("bridges-of-slime", reject_repeats: true) catch e {
    return cli.report(e)
  }

  if options.make is some(file) { make(file) } else { play(options.files) }
}
