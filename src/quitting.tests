// What can end the program, and that nothing else does.
import server/scenarios
import ./play_view { PlayScreen }
import ./playing
import ./program { start, with_machine }
import ./samples { on_fading_bridge, quit_question }
import ./sessions { Player }

// The keys that lead to each kind of screen that she can see in play.
fn situations() -> List<Text> {
  won = playing.keys_for(playing.solutions[0])
  ["", " ", "ddff", on_fading_bridge, on_fading_bridge + "...", won, won + "\rdd"]
}

fn state_after(keys: Text) -> PlayScreen {
  var player = Player.new()
  _ = player.press(keys)
  expect not player.session.has_quit()
  player.state
}

test "in play, no single key ends the sitting" {
  set_time_limit(120s)
  before = state_after(each(situations()))
  for key in playing.every_key() {
    var player = Player.at(before)
    player.session.send_event(:key(key, :plain))
    _ = player.press("")
    expect not player.session.has_quit()
  }
}

test "after q, any key but y leaves the sitting and the screen just as they were" {
  set_time_limit(120s)
  before = state_after(each(situations()))
  var player = Player.at(before)
  screen = player.frame_after("").runs()
  for key in playing.every_key().filter(key => key != :char('y')) {
    player.session.send_keys("q")
    player.session.send_event(:key(key, :plain))
    frame = player.frame_after("")
    expect not player.session.has_quit()
    expect player.state == before and frame.runs() == screen
  }
}

const question = " Quit? Nothing is saved. Press y to quit, or any other key to stay."

test "q puts the question in place of the keys, however long she takes, and then y quits" {
  set_time_limit(120s)
  var player = Player.at(state_after(each(situations())))
  before = player.frame_after("")
  expect player.frame_after("q").runs()[..23] == before.runs()[..23]

  player.session.advance(1h)
  expect player.press("").lines()[23] == question and not player.session.has_quit()

  _ = player.press("y")
  expect player.session.has_quit()
}

test "y does nothing unless the question is showing" {
  keys = each("dd", "ddq.", "?")
  expect state_after(keys + "y") == state_after(keys)
}

test "a y that's pasted, or has a modifier, declines" {
  var player = Player.at(state_after("q"))
  _ = player.press(each("\x1b[200~y\x1b[201~", "\x1by", "\x19"))
  expect not player.session.has_quit() and player.state == PlayScreen.new()
}

test "while the terminal is too small to show the question, it waits" {
  var player = Player.new()
  _ = player.press("q")
  player.session.resize((60, 20))
  expect player.press("yd").contains("at least 80 by 24")

  player.session.resize((80, 24))
  expect player.press("").lines()[23] == question and not player.session.has_quit()

  player.session.resize((60, 20))
  _ = player.press("q")
  expect player.session.has_quit()
}

test "the warning stays in view with the question, and a dot that declines takes no turn" {
  warning = " The bridge under her is fading! Get her off within 3 turns, or she may fall."
  var player = Player.at(state_after(on_fading_bridge))
  asking = player.press("q").lines()
  expect asking[21] == warning and asking[23] == question

  staying = player.press(".").lines()
  expect staying[0].ends_with("turn 22") and staying[21] == warning
  expect staying[23].contains("q quit")
}

test "in play, the question waits for room, and q alone quits from the help" with scenarios {
  with_machine(() => {
    game = start("")
    _ = game.press("q")
    _ = game.resize(60, 20)
    expect game.press("y").contains("at least 80 by 24") and game.process.exit_code() is none
    expect game.resize(80, 24).lines()[23] == question
    _ = game.press("n?q")
    expect game.process.wait_for_exit(1s) == 0
  })
}

test "in a try, q asks even in the help or in a terminal that's too small" with scenarios {
  with_machine(() => {
    shop = start("--make new.txt")
    help = shop.press("\r?")
    expect help.contains("How to play")
    expect shop.last_row_after("q") == quit_question("Nothing")
    expect not shop.screen().contains("How to play") and shop.press("n") == help

    small = shop.resize(60, 20)
    expect small.contains("at least 80 by 24") and not small.contains("How to play")
    expect shop.press("q").contains("Quit? Nothing would be lost.")
    _ = shop.press("y")
    expect shop.process.wait_for_exit(1s) == 0
  })
}
