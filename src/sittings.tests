// A helper for tests that press keys in the workshop, with no terminal. Its file is gap.txt.
import extra/term_ui as ui
import ./design_text
import ./samples { gap }
import ./workshop_view { Bench }

pub data Sitting { bench: Bench, session: ui.Session }

pub fn Sitting.new(text: Text = gap) -> Sitting {
  Sitting { bench: Bench.new(text.bytes), session: ui.Session.new((80, 24)) }
}

// Returns the screen after these keys.
pub fn Sitting.press(edit self, keys: Text) -> Text {
  @session.send_keys(keys)
  @session
    .render((edit provider) => with ui.View = edit provider {
      workshop_view.show(edit @bench, "gap.txt")
    })
    .text()
}

// The file that a save would write.
pub fn Sitting.file_text(self) -> Text { design_text.write(@bench.shop.draft) }
