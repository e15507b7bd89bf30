// Hollows, files, keys and words that several tests share.
import ./hollow { Hollow }

// The flakes start with a bridge between them.
pub const span = Hollow.from_map("", "", 200, "Ho~~oM\n..~~..")

// Two wins of The First Bridge, as a file's solution spells them. They take 40 turns and 38.
pub const long_win_moves = ">>o>>>>o......>>>>>>>>>><<<<<<<<<<<<<<<<"
pub const short_win_moves = ">>o>>>>o....>>>>>>>>>><<<<<<<<<<<<<<<<"

// The keys that play the short win by running.
pub const short_win_keys = "D D ....DDAAA"

// The keys for all but the last run of that, which end at turn 32.
pub const nearly_home = "D D ....DDAA"

// The keys that leave her on The First Bridge as it fades, with a warning of 3 turns.
pub const on_fading_bridge = "dd dddd ...... d......"

pub const hint_line = "hint: Bring the flakes closer.\n"
pub const solution_line = "solution: {long_win_moves}\n"

// The First Bridge's.
pub const gap_map = """
  #####..~~~~...#####
  ##.....~~~~.....###
  #......~~~~......##
  ........~~~~.......
  .H.o....~~~~o....M.
  .......~~~~~.......
  #......~~~~.......#
  ##....~~~~~.....###
  ####..~~~~~~..#####

  """

pub const gap = "name: The Narrow Gap\n{hint_line}body: 125\n{solution_line}map:\n{gap_map}"

// gap.txt without its solution's last move.
pub const slip = gap.replace("<\nmap:", "\nmap:")

// gap.txt with one change.
pub fn gap_with(before: Str, after: Str) -> Text {
  expect gap.count(before) == 1
  gap.replace(before, after)
}

pub fn without_solution(text: Text) -> Text { text.replace(solution_line, "") }

// The keys that change a hollow's name to Newer.
pub const rename = "t" + "\x7f".repeat(20) + "Newer\r"

pub const changed_question =
  "The file has changed. Press y to replace it, or any other key to leave it."

pub const solution_question =
  "Saving erases the file's solution. Press y to save, or any other key not to."

// The workshop's, which says what would be lost.
pub fn quit_question(loss: Str) -> Text {
  "Quit? {loss} would be lost. Press y to quit, or any other key to stay."
}
