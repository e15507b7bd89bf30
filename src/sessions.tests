// Helpers for tests that press keys on one of the two screens, with no terminal.
import extra/term_ui as ui
import extra/tui { Frame }
import ./app { App }
import ./design_text
import ./samples { gap }
import ./game { Game }
import ./play_view { PlayScreen }
import ./workshop_view { Bench }

// Someone at the screen of play.
pub data Player { state: PlayScreen, session: ui.Session, has_color: Bool = true }

pub fn Player.new(take sitting: App = App.new(), size: (Int, Int) = (80, 24)) -> Player {
  Player { state: PlayScreen.new(sitting), session: ui.Session.new(size) }
}

// Carries on from a copy of this state, on a new terminal.
pub fn Player.at(take state: PlayScreen) -> Player {
  Player { state, session: ui.Session.new((80, 24)) }
}

// The screen with its styles, once these keys and any events that were sent have been handled.
pub fn Player.frame_after(edit self, keys: Text) -> Frame {
  @session.send_keys(keys)
  @session.render((edit provider) => with ui.View = edit provider {
    play_view.show(edit @state, @has_color)
  })
}

// Returns the screen after these keys.
pub fn Player.press(edit self, keys: Text) -> Text { @frame_after(keys).text() }

pub fn Player.game(self) -> Game { @state.sitting.current }

// Someone in the workshop, whose file is gap.txt.
pub data Maker { bench: Bench, session: ui.Session }

pub fn Maker.new(text: Text = gap) -> Maker { Maker.at(Bench.new(text.bytes)) }

// Carries on from a copy of this bench, on a new terminal.
pub fn Maker.at(take bench: Bench, size: (Int, Int) = (80, 24)) -> Maker {
  Maker { bench, session: ui.Session.new(size) }
}

// Returns the screen after these keys.
pub fn Maker.press(edit self, keys: Text) -> Text {
  @session.send_keys(keys)
  @session
    .render((edit provider) => with ui.View = edit provider {
      workshop_view.show(edit @bench, "gap.txt")
    })
    .text()
}

// The file that a save would write.
pub fn Maker.file_text(self) -> Text { design_text.write(@bench.shop.draft) }
