// The two rows of message below the log.
import extra/tui { Run }
import ./terrain

pub const count = 2
const columns = terrain.width - 2

pub fn wrap(message: Run) -> List<List<Run>> { tui.wrap([message], columns) }

// Whether ASCII text can be shown in full. The space between the two rows takes no column.
pub fn fit(text: Str) -> Bool {
  text.size <= count * columns + (count - 1) and wrap(Run { text }).size <= count
}
