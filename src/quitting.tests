// What can end a sitting, and that nothing else does.
import extra/term_ui as ui
import extra/tui { Frame, Key }
import ./app { App }
import ./playing
import ./view

const on_fading_bridge = "dd dddd ...... d......"

// The keys that lead to each kind of screen that she can see in play.
fn situations() -> List<Text> {
  won = playing.keys_for(playing.solutions[0])
  ["", " ", "ddff", on_fading_bridge, on_fading_bridge + "...", won, won + "\rdd"]
}

fn render(edit session: ui.Session, edit state: App) -> Frame {
  session.render((edit provider) => with ui.View = edit provider { view.show(edit state) })
}

fn state_after(keys: Text) -> App {
  var state = App.new(), session = ui.Session.new((80, 24))
  session.send_keys(keys)
  _ = render(edit session, edit state)
  expect not session.has_quit()
  state
}

test "in play, no single key ends the sitting" {
  set_time_limit(120s)
  before = state_after(each(situations()))
  for key in playing.every_key() {
    var state = copy before, session = ui.Session.new((80, 24))
    session.send_event(:key(key, :plain))
    _ = render(edit session, edit state)
    expect not session.has_quit()
  }
}

test "after q, any key but y leaves the sitting and the screen just as they were" {
  set_time_limit(120s)
  before = state_after(each(situations()))
  var state = copy before, session = ui.Session.new((80, 24))
  screen = render(edit session, edit state).runs()
  for key in playing.every_key().filter(key => key != :char('y')) {
    session.send_keys("q")
    session.send_event(:key(key, :plain))
    frame = render(edit session, edit state)
    expect not session.has_quit()
    expect state == before and frame.runs() == screen
  }
}

const question = " Quit? Nothing is saved. Press y to quit, or any other key to stay."

test "q puts the question in place of the keys, however long she takes, and then y quits" {
  set_time_limit(120s)
  var state = state_after(each(situations())), session = ui.Session.new((80, 24))
  before = render(edit session, edit state)
  session.send_keys("q")
  expect render(edit session, edit state).runs()[..23] == before.runs()[..23]

  session.advance(1h)
  expect render(edit session, edit state).text().lines()[23] == question and not session.has_quit()

  session.send_keys("y")
  _ = render(edit session, edit state)
  expect session.has_quit()
}

test "y does nothing unless the question is showing" {
  keys = each("dd", "ddq.", "?")
  expect state_after(keys + "y") == state_after(keys)
}

test "a y that's pasted, or has a modifier, declines" {
  var state = state_after("q"), session = ui.Session.new((80, 24))
  session.send_keys(each("\x1b[200~y\x1b[201~", "\x1by", "\x19"))
  _ = render(edit session, edit state)
  expect not session.has_quit() and state == App.new()
}

test "while the terminal is too small to show the question, it waits" {
  var state = App.new(), session = ui.Session.new((80, 24))
  session.send_keys("q")
  _ = render(edit session, edit state)
  session.resize((60, 20))
  session.send_keys("yd")
  expect render(edit session, edit state).text().contains("at least 80 by 24")

  session.resize((80, 24))
  expect render(edit session, edit state).text().lines()[23] == question and not session.has_quit()

  session.resize((60, 20))
  session.send_keys("q")
  _ = render(edit session, edit state)
  expect session.has_quit()
}

test "the warning stays in view with the question, and a dot that declines takes no turn" {
  warning = " The bridge under her is fading! Get her off within 3 turns, or she may fall."
  var state = state_after(on_fading_bridge), session = ui.Session.new((80, 24))
  session.send_keys("q")
  asking = render(edit session, edit state).text().lines()
  expect asking[21] == warning and asking[23] == question

  session.send_keys(".")
  staying = render(edit session, edit state).text().lines()
  expect staying[0].ends_with("turn 22") and staying[21] == warning
  expect staying[23].contains("q quit")
}
