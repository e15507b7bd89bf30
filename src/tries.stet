// Trying a hollow from the workshop: playing it, keeping a win, and taking it up again.
import extra/term_ui as ui
import extra/tui { Frame, Run, Style }
import ./app { App }
import ./design { Design }
import ./game { Game }
import ./ink { strong }
import ./play_keys
import ./play_view
import ./workshop { Workshop }

// A sitting that has only one layout. It has no name or hint, since it can outlast them.
pub type Try {
  // It's shared, since the workshop's whole state is copied at every key. Editing it copies its
  // undo, so that's done only for a key that plays, and not at each redraw.
  sitting: Frozen<App>,
}

pub fn Try.new(shop: Workshop) -> Try {
  Try { sitting: Frozen.of(App.starting_at(shop.preview.start)) }
}

fn Try.is_won(self) -> Bool { @sitting.current.stage() == :won }

// Whether it's unwon, and on the map and the body as they are now.
pub fn Try.can_go_on(self, shop: Workshop) -> Bool {
  not @is_won() and @sitting.current.place == shop.preview.start.place
}

pub fn Try.has_turns_to_lose(self, shop: Workshop) -> Bool {
  @can_go_on(shop) and @sitting.current.turns > 0
}

// Plays a key, and hands a win to the workshop as soon as it happens.
pub fn Try.handle_play(edit self, edit shop: Workshop) {
  command = play_keys.pressed_command() else return
  had_won = @is_won()
  @sitting.edit_value(sitting => play_keys.carry_out(edit sitting, command))

  // allow(slow-guard): the moves are played again only once, as she wins.
  if not had_won and @is_won() { shop.keep_win(@sitting.moves()) }
}

// Whether the key that goes back to the workshop has been pressed.
pub fn Try.is_leave_pressed(self) -> Bool {
  ui.is_pressed(:escape) or (@is_won() and ui.is_pressed(:enter))
}

// The screen of play, with the draft's name and hint and the workshop's own words.
pub fn Try.page(self, draft: Design, question: Text?, beat: Size, quiet: Style) -> Frame {
  kept = if draft.solution is some(moves) {
    "The solution that's kept takes {moves.size}."
  } else {
    "That's too many to keep, since a solution has at most 1,000 moves."
  }

  captions = play_view.Captions {
    choices: [Run { text: " Esc", style: strong }, Run { text: " to workshop", style: quiet }],
    name: draft.name,
    hint: draft.hint,
    win: "Home in {@sitting.current.turns} turns! {kept} Press Enter to go back.",
    question,
  }

  play_view.page(@sitting.value, captions, beat, quiet)
}
