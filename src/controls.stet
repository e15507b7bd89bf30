// The keys that mean the same in play and in the workshop.
import extra/term_ui as ui
import extra/tui { Key }
import ./grid { Direction }

const direction_keys: List<(Direction, List<Key>)> = [
  (:up, [:up, :char('w'), :char('k')]),
  (:down, [:down, :char('s'), :char('j')]),
  (:left, [:left, :char('a'), :char('h')]),
  (:right, [:right, :char('d'), :char('l')]),
]

// The way that she's to walk, or the cursor to move, if such a key has just been pressed.
pub fn pressed_direction() -> Direction? {
  for (direction, keys) in direction_keys {
    if keys.any(key => ui.is_pressed(key)) { return direction }
  }

  none
}

// Whether a question's answer is yes, or none if there's no answer yet. The question takes every
// key but Ctrl-C, so the one that declines does nothing else.
pub fn answer() -> Bool? {
  var is_yes: Bool? = none
  ui.intercept_keys(event => {
    if event is :key(:char('c'), :ctrl) { return false }
    is_yes = event is :key(:char('y'), :plain)
    true
  })

  is_yes
}
