// The keys for painting in the workshop, and how they're listed below the log.
import extra/term_ui as ui
import ./controls
import ./grid { Direction }
import ./hollow { Mark }

const body_step = 5

pub type Command =
  | move_cursor(Direction)
  | paint(Mark)
  | add_body(Int)
  | type_name
  | start_try
  | undo
  | save

// This one works in a try too.
pub fn is_save_pressed() -> Bool { ui.is_pressed(:char('s'), mods: :ctrl) }

// What the key that has just been pressed asks for, if anything.
pub fn pressed_command() -> Command? {
  if controls.pressed_direction() is some(direction) { return :move_cursor(direction) }
  for mark in Mark.all {
    if ui.is_pressed(:char(Char(mark.symbol))) { return :paint(mark) }
  }

  if ui.is_pressed(:char('+')) { return :add_body(body_step) }
  if ui.is_pressed(:char('-')) { return :add_body(-body_step) }
  if ui.is_pressed(:char('t')) { return :type_name }
  if ui.is_pressed(:enter) { return :start_try }
  if ui.is_pressed(:char('u')) { return :undo }
  if is_save_pressed() { return :save }
  none
}

pub const changing: List<(Text, Text)> = [
  ("#", "bark"),
  ("~", "chasm"),
  (".", "wood"),
  ("o", "flake"),
  ("H", "home"),
  ("M", "moss"),
  ("+ -", "body"),
  ("t", "name and hint"),
]

pub const other: List<(Text, Text)> = [
  ("←↑↓→", "move"),
  ("Enter", "try"),
  ("u", "undo"),
  ("Ctrl-S", "save"),
  ("?", "help"),
  ("q", "quit"),
]

pub const typing: List<(Text, Text)> = [
  ("Tab", "other field"),
  ("Enter", "accept"),
  ("Esc", "cancel"),
]
