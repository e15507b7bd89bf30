// The layout that the screens of play and of the workshop share.
import extra/term_ui as ui
import extra/tui { Frame, Run, Style }
import ./ink { strong }
import ./message_rows
import ./scene
import ./terrain

// The log has a title above it, and below it the status, the message and the keys.
const title_row = 0
pub const log_row = title_row + 1
pub const status_row = log_row + terrain.height
pub const message_row = status_row + 1
pub const last_row = message_row + message_rows.count

const width = terrain.width
const height = last_row + 1

const beat_time = 150ms

pub const plea_for_room = "Make the terminal at least {width} by {height}, or press q to quit."

pub fn is_too_small(columns: Int, rows: Int) -> Bool { columns < width or rows < height }

// Puts a page in the middle of the terminal. The timer only redraws the pulse, and takes no turn.
pub fn draw_centered(columns: Int, rows: Int, page_at: fn(Size) -> Frame) {
  _ = ui.every("pulse", beat_time)
  beat = Size(ui.elapsed().ms() / beat_time.ms())
  ui.canvas((edit frame) => {
    (left, top) = (Size((columns - width) / 2), Size((rows - height) / 2))
    frame.put_frame(left, top, page_at(beat))
  })
}

// A page that has only the start of its title, ready for the rest to be appended.
pub fn blank_page(quiet: Style) -> Frame {
  var frame = Frame.new((width, height))
  frame.put(1, title_row, "Bridges of Slime", ink.colored(scene.Look.bridge.color))
  frame.append("  ", quiet)
  frame
}

pub fn put_top_right(edit frame: Frame, text: Str, style: Style) {
  frame.put(width - 1 - text.size, title_row, text, style)
}

// A question takes the place of the keys.
pub fn put_last_row(edit frame: Frame, keys: [Run], question: Text?) {
  if question is some(text) {
    frame.put(1, last_row, text, strong)
  } else {
    frame.put_row(1, last_row, keys)
  }
}

// Each key, followed by what it does.
pub fn key_row(keys: [(Text, Text)], quiet: Style) -> List<Run> {
  keys.flat_map(((key, meaning)) => [
    Run { text: key, style: strong },
    Run { text: " {meaning}  ", style: quiet },
  ])
}
