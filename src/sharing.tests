// Playing hollows from files, through the real main.
import server/scenarios { read_file, write_file }
import ./grid { Spot }
import ./hollow { Hollow }
import ./hollows
import ./playing { keys_for }
import ./program { refusal, start, with_machine }
import ./samples { gap, gap_with, long_win_moves, short_win_moves }

fn file_of(place: Hollow, body: Int, solution: Str) -> Text {
  var text = "name: {place.name}\nhint: {place.hint}\nbody: {body}\nsolution: {solution}\nmap:\n"
  for y in 0..grid.rows {
    for x in 0..grid.columns {
      spot = Spot { x, y }
      text.add(match place.at(spot) {
        :bark => "#"
        :chasm => "~"
        _ if spot == place.home => "H"
        _ if spot == place.moss => "M"
        _ if place.flakes.has(spot) => "o"
        :wood => "."
      })
    }

    text.add("\n")
  }

  text
}

test "two files are played in place of the built-in hollows, and left as they were" with scenarios {
  with_machine(() => {
    second =
      gap_with(samples.hint_line, "").replace("The Narrow Gap", "Second Gap").replace("\n", "\r\n")
    write_file("second.txt", second)
    game = start("gap.txt second.txt")
    first_screen = game.screen()
    expect first_screen.starts_with(" Bridges of Slime   1 2   The Narrow Gap")
    expect game.message() == "Bring the flakes closer."
    expect game.press("3") == first_screen

    _ = game.press(keys_for(short_win_moves))
    expect game.message()
      == "Home in 38 turns! Its maker took 40 turns. Her brood follows her across. Press Enter to go on."
    expect game.press("\r").contains("Second Gap") and game.message() == ""

    _ = game.press(keys_for(short_win_moves))
    expect game.message()
      == "Home in 38 turns! Its maker took 40 turns. That was the last hollow. She leads her brood "
        + "out of the log, into the wet green morning. You have crossed it!"
    game.quit()
    expect read_file("gap.txt") == gap and read_file("second.txt") == second
  })
}

test "the eight built-in hollows can be played from files" with scenarios {
  with_machine(() => {
    for at, place in hollows.all {
      write_file("{at}", file_of(place, place.body, playing.solutions[at]))
    }

    game = start("0 1 2 3 4 5 6 7")
    expect game.press(keys_for(playing.solutions.join("\r"))).contains("You have crossed it!")
    game.quit()
  })
}

test "a file that isn't fair is refused, with its name and the reason" with scenarios {
  (text, reason) = each(
    (gap_with("125", "165"), "The moss can be reached without moving a flake."),
    (gap_with("map:\n#", "map:\n."), "Bark cuts part of the hollow off from home."),
    (file_of(hollows.all[4], 265, long_win_moves), "The mold doesn't come to rest."),
    (file_of(hollows.all[2], 355, long_win_moves), "A bridge starts out fading."),
    (gap_with(samples.solution_line, ""), "It has no solution."),
    (gap_with(long_win_moves, ""), "The solution doesn't win."),
    (gap_with(long_win_moves, long_win_moves[..39]), "The solution doesn't win."),
    (gap_with(long_win_moves, ">>o>>>>o......o>........."), "The solution doesn't win."),
    (gap_with("o......>", "o...>"), "Move 12 of the solution is refused."),
    (gap_with(long_win_moves, long_win_moves + "."), "Move 41 of the solution is refused."),
    (
      gap_with("M", "X"),
      "line 10: The map has to be nine rows of 19 marks, each one of # ~ . H M o",
    ),
    (gap_with("125", "1000"), "line 3: The body has to be a number from 1 to 999."),
    (gap + "#".repeat(100_000), "line 15: Nothing may follow the map."),
  )
  with_machine(() => {
    write_file("bad.txt", text)
    expect refusal("bad.txt") == "bridges-of-slime: bad.txt: {reason}"
  })
}

test "only the first file that's refused is named" with scenarios {
  with_machine(() => {
    write_file("easy.txt", gap_with("125", "165"))
    expect refusal("gap.txt lost.txt easy.txt")
      == "bridges-of-slime: lost.txt: no such file or folder"
    expect refusal("gap.txt easy.txt lost.txt")
      == "bridges-of-slime: easy.txt: The moss can be reached without moving a flake."
  })
}

test "nine files are a mistake of usage" with scenarios {
  with_machine(() => {
    expect refusal("gap.txt ".repeat(9), exit_code: 2).contains("at most eight")
  })
}
