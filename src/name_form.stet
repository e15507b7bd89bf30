// The form in which the maker types a hollow's name and hint.
import extra/term_ui as ui
import extra/tui { Style }
import ./design { Design }
import ./ink { strong }

// The name and the hint, as far as they've been typed.
pub data Form { name: Text, hint: Text }

pub fn Form.of(made: Design) -> Form { Form { name: made.name, hint: made.hint } }

pub type Choice = accept | cancel

// Takes the typing, and returns what the maker chose if they've just pressed Enter or Esc. This
// isn't a dialog, which would dim the notice and the keys.
pub fn show(edit form: Form) -> Choice? {
  var choice: Choice? = none
  ui.overlay(:center, width: :fixed(72), () => ui.panel("Name and hint", padding: (1, 0), () => {
    ui.autofocus("Name")
    if field("Name", edit form.name, rows: 1) { choice = :accept }
    if field("Hint", edit form.hint, rows: 3) { choice = :accept }
    if ui.is_pressed(:escape) { choice = :cancel }
  }))

  choice
}

// Returns true when Enter is pressed in it.
fn field(title: Str, edit value: Text, rows: Size) -> Bool {
  var is_accepted = false
  ui.row(gap: 2, () => {
    ui.label(title, style: Style { ..strong, reverse: ui.has_focus(title) })
    is_accepted = ui.text_input(title, edit value, max_rows: rows)
  })

  is_accepted
}
