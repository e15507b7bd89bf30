// The keys that work within one hollow, in play or in a try.
import extra/term_ui as ui
import extra/tui { Key }
import ./app { App }
import ./controls
import ./game { Action }
import ./grid { Direction }

pub type Command = act(Action) | run(Direction) | undo | cycle_forecast | restart

// She runs by the arrow with Shift, or by either capital.
const running_keys: List<(Direction, Key, List<Char>)> = [
  (:up, :up, ['W', 'K']),
  (:down, :down, ['S', 'J']),
  (:left, :left, ['A', 'H']),
  (:right, :right, ['D', 'L']),
]

// What the key that has just been pressed asks for, if anything.
pub fn pressed_command() -> Command? {
  if controls.pressed_direction() is some(direction) { return :act(:step(direction)) }
  if ui.is_pressed(:char(' ')) { return :act(:handle_flake) }
  if ui.is_pressed(:char('.')) or ui.is_pressed(:char('z')) { return :act(:wait) }

  for (direction, arrow, capitals) in running_keys {
    if ui.is_pressed(arrow, mods: :shift) { return :run(direction) }
    if capitals.any(capital => ui.is_pressed(:char(capital))) { return :run(direction) }
  }

  if ui.is_pressed(:char('u')) or ui.is_pressed(:backspace) { return :undo }
  if ui.is_pressed(:char('f')) { return :cycle_forecast }
  if ui.is_pressed(:char('r')) { return :restart }
  none
}

pub fn carry_out(edit sitting: App, command: Command) {
  match command {
    :act(action) => sitting.act(action)
    :run(direction) => sitting.run(direction)
    :undo => sitting.undo()
    :cycle_forecast => sitting.cycle_forecast()
    :restart => sitting.enter(sitting.index)
  }
}
