// What the screen of play shows, and what each key does there.
import extra/term_ui as ui
import extra/tui { Frame, Run, Style }
import ./app { App }
import ./controls
import ./game { Game, Refusal }
import ./help
import ./ink { alarm, cheer, strong }
import ./message_rows
import ./play_keys
import ./scene
import ./screen

// A sitting, and what's on the screen around it.
pub type PlayScreen {
  pub readonly sitting: App,
  shows_help: Bool = false,
  asks_to_quit: Bool = false,
}

pub fn PlayScreen.new(take sitting: App = App.new()) -> PlayScreen { PlayScreen { sitting } }

// This runs again after every key or timer, so the state changes only inside a handler.
pub fn show(edit state: PlayScreen, has_color: Bool = true) {
  ui.with_size((columns, rows) => {
    // No turn may pass unseen, or a bridge could fade with no warning.
    if screen.is_too_small(columns, rows) {
      if ui.is_pressed(:char('q')) { ui.quit() }
      return ui.text(screen.plea_for_room)
    }

    if state.asks_to_quit {
      if controls.answer() is some(is_yes) {
        if is_yes { ui.quit() } else { state.asks_to_quit = false }
      }
    } else {
      handle_keys(edit state)
    }

    screen.draw_centered(columns, rows, beat => {
      quiet = ink.quiet(has_color)
      page(state.sitting, sitting_captions(state, quiet), beat, quiet)
    })
  })

  topic = help.Topic.play(state.sitting.hollow_count())
  if state.shows_help and help.show(topic, has_color) is some(choice) {
    match choice {
      :close => state.shows_help = false
      :quit => ui.quit()
    }
  }
}

fn handle_keys(edit state: PlayScreen) {
  if play_keys.pressed_command() is some(command) {
    play_keys.carry_out(edit state.sitting, command)
  }

  if ui.is_pressed(:enter) { state.sitting.move_on() }
  if ui.is_pressed(:char('?')) { state.shows_help = true }
  if ui.is_pressed(:char('q')) { state.asks_to_quit = true }
  for index in 0..state.sitting.hollow_count() {
    if ui.is_pressed(:char(Char(u8('1' + index)))) { state.sitting.enter(index) }
  }
}

// The words that differ between a sitting and a try from the workshop. The choices go in the title,
// and a question takes the place of the keys.
pub data Captions { choices: List<Run>, name: Text, hint: Text, win: Text, question: Text? }

fn sitting_captions(state: PlayScreen, quiet: Style) -> Captions {
  sitting = state.sitting
  var choices = List<Run>()
  for index in 0..sitting.hollow_count() {
    style = if sitting.best.has(index) { cheer } else { quiet }
    choices.push(Run { text: " ", style: quiet })
    choices.push(Run {
      text: "{index + 1}",
      style: Style { ..style, reverse: index == sitting.index },
    })
  }

  question = "Quit? Nothing is saved. Press y to quit, or any other key to stay."
  Captions {
    choices,
    name: sitting.current.place.name,
    hint: sitting.current.place.hint,
    win: win_message(sitting),
    question: if state.asks_to_quit { question } else { none },
  }
}

pub fn page(sitting: App, captions: Captions, beat: Size, quiet: Style) -> Frame {
  var frame = screen.blank_page(quiet)
  draw_title(edit frame, sitting, captions, quiet)
  forecast = sitting.forecast()
  frame.put_frame(0, screen.log_row, scene.draw(sitting.current, forecast, beat))
  frame.put_row(1, screen.status_row, status(sitting.current, quiet))
  for at, row in message_rows.wrap(message(sitting, forecast is not none, captions)) {
    frame.put_row(1, screen.message_row + at, row)
  }

  screen.put_last_row(edit frame, key_help(quiet), captions.question)
  frame
}

fn draw_title(edit frame: Frame, sitting: App, captions: Captions, quiet: Style) {
  for run in captions.choices { frame.append(run.text, run.style) }
  frame.append("   {captions.name}", strong)
  best = if sitting.best.get(sitting.index) is some(turns) { "best {turns}  " } else { "" }
  screen.put_top_right(edit frame, "{best}turn {sitting.current.turns}", quiet)
}

fn status(current: Game, quiet: Style) -> List<Run> {
  slime = current.slime
  goal = if current.has_found_moss {
    Run { text: "get home [⌂]   ", style: ink.colored(scene.home_color) }
  } else {
    Run { text: "reach moss ♣♣♣ ", style: cheer }
  }

  oats = if current.carried == 0 { "none" } else { "●".repeat(current.carried) }
  [
    Run { text: "Goal ", style: quiet },
    goal,
    Run { text: "   Carrying ", style: quiet },
    Run { text: oats.pad_end(6), style: strong },
    Run { text: "   Mold ", style: quiet },
    Run { text: "{slime.body - slime.spare} in tubes + {slime.spare} spare" },
  ]
}

table explanation(refusal: Refusal) -> Str {
  :game_over   => "This try is over."
  :bark        => "The bark is too hard to get through."
  :no_bridge   => "Nothing there would bear her. She needs a thick tube: ━━━"
  :no_flake    => "There's no flake here to lift, and she isn't carrying one."
  :not_on_wood => "A flake would drop into the chasm. It has to go on wood."
}

fn score(current: Game) -> Text {
  maker = if current.place.maker_turns is some(turns) {
    " Its maker took {turns} turns."
  } else {
    ""
  }

  "Home in {current.turns} turns!{maker}"
}

const ending =
  "She leads her brood out of the log, into the wet green morning. You have crossed it!"

fn win_message(sitting: App) -> Text {
  opening = score(sitting.current)
  if sitting.next_hollow() is not none {
    return "{opening} Her brood follows her across. Press Enter to go on."
  }

  // Long counts of turns would push the last words off the screen.
  in_full = "{opening} That was the last hollow. {ending}"
  if message_rows.fit(in_full) { in_full } else { "{opening} {ending}" }
}

fn forecast_caption(sitting: App, has_forecast: Bool) -> Text {
  if not has_forecast {
    return "Forecast: stand on a flake, or on wood while carrying one, to see what Space would do."
  }

  (supposing, next) = if sitting.forecast_mode == :as_they_lie {
    ("the flakes stay as they lie", "see what Space would do")
  } else if sitting.current.flakes.has(sitting.current.position) {
    ("she lifts this flake", "turn it off")
  } else {
    ("she sets a flake here", "turn it off")
  }

  "Forecast, if {supposing}: ═══ will be a bridge, ··· will be too thin, "
    + "and x will give way. Press f to {next}."
}

fn fading_warning(current: Game) -> Run {
  turns = current.turns_left_at(current.position).with_noun("turn", "turns")
  Run {
    text: "The bridge under her is fading! Get her off within {turns}, or she may fall.",
    style: alarm,
  }
}

fn message(sitting: App, has_forecast: Bool, captions: Captions) -> Run {
  // Nothing takes the place of the warning, whatever key she last pressed. A win would, but no map
  // has her home over a chasm.
  claim if sitting.current.is_in_danger() and sitting.current.stage() != :won {
    result == fading_warning(sitting.current)
  }

  current = sitting.current
  match current.stage() {
    :fallen => Run {
      text: "The bridge gave way, and down she went. Press u to undo, or r to restart.",
      style: alarm,
    }
    :won => Run { text: captions.win, style: cheer }
    _ if current.is_in_danger() => fading_warning(current)
    _ if sitting.refusal is some(reason) => Run { text: explanation(reason), style: strong }
    _ if sitting.forecast_mode != :off => Run {
      text: forecast_caption(sitting, has_forecast),
      style: ink.colored(scene.forecast_color, bold: false),
    }
    :homeward => Run {
      text: "She has found the moss. Now she has to get home, to fetch her brood.",
    }
    :outward => Run { text: captions.hint }
  }
}

fn key_help(quiet: Style) -> List<Run> {
  keys: List<(Text, Text)> = [
    ("←↑↓→", "walk"),
    ("Space", "flake"),
    (".", "wait"),
    ("f", "forecast"),
    ("u", "undo"),
    ("r", "restart"),
    ("?", "help"),
    ("q", "quit"),
  ]
  screen.key_row(keys, quiet)
}
