// Leaving a try and coming back to it, through the real main.
import server/scenarios { read_file }
import ./program { Program, start, with_machine }
import ./samples { nearly_home, quit_question, rename }

// The title after these keys, with single spaces.
fn title_after(shop: Program, keys: Text) -> Text {
  screen = shop.press(keys)
  screen.lines()[0].words().list().join(" ").trim_prefix("Bridges of Slime Esc to workshop ")
}

test "Enter takes up an unwon try, with its undo and the present name" with scenarios {
  with_machine(() => {
    shop = start("--make new.txt")
    expect shop.last_row_after("\r{nearly_home}q") == quit_question("Your try")
    _ = shop.press("n\x1b")
    expect shop.last_row_after("q") == quit_question("Your try")
    expect title_after(shop, "n+u{rename}\r") == "Newer turn 32"
    expect title_after(shop, "u") == "Newer turn 27"
    expect shop.press("AA\r").contains("Won in 38 turns.")
    expect title_after(shop, "\r") == "Newer turn 0"
  })
}

test "Enter starts afresh if the body has changed, and the old try is then gone" with scenarios {
  with_machine(() => {
    shop = start("--make new.txt")
    expect shop.last_row_after("\rq") == quit_question("Nothing")
    _ = shop.press("n{nearly_home}\x1b")
    expect shop.last_row_after("+q") == quit_question("Your changes")
    expect title_after(shop, "n\r") == "New Hollow turn 0" and body_in(shop) == 130
    _ = shop.press("\x1b")
    expect title_after(shop, "u\r") == "New Hollow turn 0" and body_in(shop) == 125
  })
}

// A try shows the body as the units in tubes and the spare ones.
fn body_in(shop: Program) -> Int {
  screen = shop.screen()
  screen.lines()[20].words().filter_map(word => word.to_int()).sum()
}

test "a try in which she fell outlasts an Enter that's refused for a flaw" with scenarios {
  with_machine(() => {
    shop = start("--make new.txt")
    expect title_after(shop, "\rdd dddd ...... d.........") == "New Hollow turn 25"
    expect shop.message().starts_with("The bridge gave way")
    _ = shop.press("\x1b")
    expect shop.last_row_after("q") == quit_question("Your try")
    expect shop.press("n++++++++\r").contains("It can't be tried until that flaw is mended.")

    expect title_after(shop, "uuuuuuuu\r") == "New Hollow turn 25"
    expect shop.message().starts_with("The bridge gave way")
    expect title_after(shop, "u") == "New Hollow turn 24"
    expect shop.message().contains("Get her off within 1 turn,")
  })
}

test "a restarted try has nothing to lose, but keeps its forecast and its undo" with scenarios {
  with_machine(() => {
    shop = start("--make new.txt")
    _ = shop.press("\r{nearly_home}fr\x1b")
    expect shop.last_row_after("q") == quit_question("Nothing")
    expect title_after(shop, "n\r") == "New Hollow turn 0"
    expect shop.message().starts_with("Forecast, if the flakes stay as they lie")
    expect title_after(shop, "u") == "New Hollow turn 32"
    expect shop.last_row_after("q") == quit_question("Your try")
  })
}

test "Ctrl-S in a try goes back to the workshop and saves, before a win and after it"
    with scenarios {
  with_machine(() => {
    shop = start("--make new.txt")
    (top, map) = ("name: New Hollow\nbody: 125\n", "map:\n{samples.gap_map}")
    unwon = shop.press("\r{nearly_home}\x13")
    expect unwon.contains("Saved.") and unwon.contains("Not won yet.")
    expect read_file("new.txt") == top + map
    expect title_after(shop, "\r") == "New Hollow turn 32"

    won = shop.press("A\x13")
    expect ["Saved.", "no changes", "Won in 38 turns."].all(part => won.contains(part))
    expect read_file("new.txt") == "{top}solution: {samples.short_win_moves}\n{map}"
    expect start("new.txt").press(samples.short_win_keys).contains("Its maker took 38 turns.")
    expect shop.last_row_after("q") == quit_question("Nothing")
  })
}
