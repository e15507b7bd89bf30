// Her runs in The First Bridge, through the real main.
import server/scenarios
import ./program { Program, start, with_machine }

// Her column and row after these keys, and the turn.
fn place_after(game: Program, keys: Text) -> (Int, Int, Int) {
  screen = game.press(keys)
  lines = screen.lines()
  row = lines.find_where(line => line.contains("Ж")) else panic("she isn't drawn")
  column = lines[row].char_list().find('Ж') else panic("she isn't drawn")
  turn = lines[0].words().last()?.to_int() else panic("there's no turn")
  ((column - 4) / 4, (row - 2) / 2, turn)
}

test "she runs to the flake and to the brink, and is then refused as if she walked" with scenarios {
  key: Text = each("D", "L", "\x1b[1;2C")
  with_machine(() => {
    game = start("")
    hint = game.message()
    expect place_after(game, key) == (3, 4, 2) and game.screen().contains("Carrying none")
    expect place_after(game, key) == (7, 4, 6) and game.message() == hint
    expect place_after(game, key) == (7, 4, 6)

    refused = game.screen()
    expect game.message().starts_with("Nothing there would bear her.")
    expect game.press("rddddddd") == refused
  })
}

test "home, bark and the edge of the log each end a run, with no refusal" with scenarios {
  with_machine(() => {
    game = start("")
    hint = game.message()
    expect place_after(game, "W") == (1, 2, 2)
    expect place_after(game, "S") == (1, 4, 4)
    expect place_after(game, "S") == (1, 6, 6)
    expect place_after(game, "rA") == (0, 4, 1) and game.message() == hint
  })
}

test "seven runs win the hollow, and an eighth takes no turn" with scenarios {
  with_machine(() => {
    game = start("")
    expect place_after(game, "D") == (3, 4, 2)
    expect place_after(game, " D") == (7, 4, 7)
    expect place_after(game, " ....D") == (12, 4, 17)
    expect place_after(game, "D") == (17, 4, 22)
    expect place_after(game, "A") == (12, 4, 27)
    expect place_after(game, "A") == (7, 4, 32)
    expect place_after(game, "A") == (1, 4, 38) and game.message().contains("Home in 38 turns!")
    expect place_after(game, "A") == (1, 4, 38)
  })
}

test "she crosses a bridge that's ready only as she gets there" with scenarios {
  with_machine(() => {
    game = start("")
    expect place_after(game, "D ddd ...D") == (7, 4, 11)

    // This is the middle of the tube that leads on from the brink.
    expect game.press("u.").lines()[10].char_list()[34] == '─'
    expect place_after(game, "D") == (12, 4, 17)
  })
}

test "one undo takes back a whole run, and a refused one leaves nothing to undo" with scenarios {
  with_machine(() => {
    game = start("")
    expect place_after(game, "D DD") == (7, 4, 7) and game.message().contains("Nothing there")
    expect place_after(game, "u") == (3, 4, 3)
    expect game.screen().contains("Carrying ● ") and game.screen().contains("81 in tubes")
    expect place_after(game, "u") == (3, 4, 2)
    expect place_after(game, "u") == (1, 4, 0)
    expect place_after(game, "Dru") == (3, 4, 2)
    expect place_after(game, "u") == (1, 4, 0)
  })
}

test "a running key only declines to quit, and does nothing in the help" with scenarios {
  key = each("D", "\x1b[1;2C")
  with_machine(() => {
    game = start("")
    first_screen = game.screen()
    expect game.press("q{key}") == first_screen
    expect game.press("?{key}").contains("With Shift you run")
    expect game.press("?") == first_screen
  })
}
