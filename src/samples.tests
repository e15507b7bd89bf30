// Files of hollows, and the workshop's words and keys, for tests.

pub const long_win = ">>o>>>>o......>>>>>>>>>><<<<<<<<<<<<<<<<"
pub const short_win = ">>o>>>>o....>>>>>>>>>><<<<<<<<<<<<<<<<"

// The keys that play the short win by running.
pub const quick_win = "D D ....DDAAA"

// All but the last run of that, which ends at turn 32.
pub const nearly_home = "D D ....DDAA"

pub const hint_line = "hint: Bring the flakes closer.\n"
pub const solution_line = "solution: {long_win}\n"

// The First Bridge's.
pub const gap_map = """
  #####..~~~~...#####
  ##.....~~~~.....###
  #......~~~~......##
  ........~~~~.......
  .H.o....~~~~o....M.
  .......~~~~~.......
  #......~~~~.......#
  ##....~~~~~.....###
  ####..~~~~~~..#####

  """

pub const gap = "name: The Narrow Gap\n{hint_line}body: 125\n{solution_line}map:\n{gap_map}"

// gap.txt without its solution's last move.
pub const slip = gap.replace("<\nmap:", "\nmap:")

// gap.txt with one change.
pub fn gap_with(before: Str, after: Str) -> Text {
  expect gap.count(before) == 1
  gap.replace(before, after)
}

// The keys that change a hollow's name to Newer.
pub const rename = "t" + "\x7f".repeat(20) + "Newer\r"

pub const changed_question =
  "The file has changed. Press y to replace it, or any other key to leave it."

pub const solution_question =
  "Saving erases the file's solution. Press y to save, or any other key not to."

pub fn quit_question(loss: Str) -> Text {
  "Quit? {loss} would be lost. Press y to quit, or any other key to stay."
}
