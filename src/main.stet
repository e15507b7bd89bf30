// bridges-of-slime
//
// Runs the game on the terminal until the player quits.
import cli
import colors { ColorSupport }
import io
import screen_io { ScreenIo }
import system
import terminal
import extra/term_ui as ui
import ./app { App }
import ./design_file
import ./design_text { Malformed }
import ./hollow { Hollow }
import ./vetting { Unfair }
import ./view

// Guide a springtail through a rotten log, on bridges that a slime mold grows between oat flakes.
data Options {
  files: List<cli.File>,  // hollows to play in place of the built-in ones
} where files.size <= app.max_hollows, "at most eight hollows can be played at once"

Options is cli.Cli { files as "FILE" }

// How long the program has to finish after a signal such as SIGTERM.
const time_to_stop = 5s

// Sixteen colors have no shades for the log, and would turn its bark as black as a chasm. The
// textures show it better with no color at all.
fn palette_for(support: ColorSupport) -> ColorSupport {
  if support == :ansi16 { :no_color } else { support }
}

// Takes over the terminal, runs the view until it ends, and then puts the terminal back.
fn run_on_screen(edit state: App) -> ui.Ending {
  (ending, received) = terminal.full_screen(time_to_stop, screen => with ScreenIo = screen.io() {
    palette = palette_for(ScreenIo.palette())
    options = ui.Options { theme: view.theme, uses_mouse: false, palette }
    ui.run(edit state, options, (edit draft, edit provider) => with ui.View = edit provider {
      view.show(edit draft, has_color: palette is :ansi256 | :true_color)
    })
  })

  // If a signal stopped the program, it exits by that signal once main has returned.
  if received is some(signal) { Signals.exit_with_signal(signal) }
  ending
}

fn refuse(file: cli.File, reason: Text) -> u8 {
  io.report(1, "bridges-of-slime: {file}: {system.unquoted_line(reason)}")
}

pub fn main() -> u8 {
  options = cli.read<Options>("bridges-of-slime") catch e { return cli.report(e) }
  var places = List<Hollow>()
  for file in options.files {
    places.push(vetting.playable(design_file.read(file.path()))) catch e {
      return refuse(file, match e {
        io.Error(failure) => "{failure.reason}"
        Malformed(fault) => fault.text()
        Unfair(fault) => fault.reason()
      })
    }
  }

  var state = if places.is_empty() { App.new() } else { App.new(places) }
  ending = run_on_screen(edit state) catch e {
    return io.report(1, "bridges-of-slime: can't use the terminal: {e}")
  }

  match ending {
    :quit => 0
    :interrupted => 130  // as a shell reports Ctrl-C
  }
}
