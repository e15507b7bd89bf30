// A try that's left and taken up again, against the same keys in a game that's never left.
import system { FakeDisk }
import extra/term_ui as ui
import ./app { App }
import ./design { Design }
import ./samples { quit_question }
import ./sittings { Sitting }
import ./view
import ./workshop_view { Bench }

with Fs, Disk, FileInfo, FileControl = FakeDisk.new()

table Play    | keys: Text {
  nothing     | ""
  step        | "d"
  nearly_home | "r" + samples.nearly_home
  run_home    | "A"
  win         | "r" + samples.quick_win
  fall        | "rdd dddd ...... d........."
  undo        | "u"
  restart     | "r"
  forecast    | "f"
}

table Visit      | keys: Text {
  nothing        | ""
  rename         | "t!\t!\r"
  more_body      | "+"
  there_and_back | "+-"
  paint          | "w#s"
  refused_try    | "wwwwa.\rudssss"
  undo           | "u"
}

// She plays, and then the maker leaves the try and visits the workshop.
data Round { play: Play, visit: Visit }
type Rounds = List<Round> where 2 <= it.size <= 5

fn played(made: Design, keys: Text) -> (App, Text) {
  var state = App.new([made.hollow()]), session = ui.Session.new((80, 24))
  session.send_keys(keys)
  frame = session.render((edit provider) => with ui.View = edit provider { view.show(edit state) })
  (state, frame.text())
}

fn check_quitting(edit sitting: Sitting, has_try: Bool) {
  loss = if sitting.bench.shop.has_unsaved_changes() {
    "Your changes"
  } else if has_try {
    "Your try"
  } else {
    "Nothing"
  }

  expect sitting.press("q").contains(quit_question(loss))
  sitting.session.send_keys("n")
}

test "however a try is left, it loses no turn unless it's won or the layout changes" (
  rounds: Rounds,
) {
  set_time_limit(120s)
  var sitting = Sitting.new(), keys = ""
  for round in rounds {
    made = sitting.bench.shop.draft
    keys.add(round.play.keys)
    (state, in_play) = played(made, keys)
    in_try = sitting.press("\r" + round.play.keys)
    expect in_try.lines()[0].contains("  {made.name}  ")
    expect in_try.lines()[0].ends_with("turn {state.current.turns}")

    // A try has its own words for a win.
    is_won = state.current.stage() == :won
    rows = if is_won { 21 } else { 24 }
    expect in_try.lines()[1..rows] == in_play.lines()[1..rows]

    has_try = not is_won and state.current.turns > 0
    check_quitting(edit sitting, has_try)
    _ = sitting.press("\x1b")
    _ = sitting.press(round.visit.keys)
    is_kept = not is_won and sitting.bench.shop.draft.layout == made.layout
    check_quitting(edit sitting, has_try and is_kept)
    if not is_kept { keys = "" }
  }
}

type Plays = List<Play> where it.size <= 3

// The screen, the workshop and the file after these keys, each of which is typed by itself.
fn outcome(ready: Sitting, file: Text, keys: [Text]) -> (Text, Bench, List<u8>) {
  Fs.files["gap.txt"] = copy file.bytes
  var sitting = Sitting { bench: ready.bench, session: ui.Session.new((80, 24)) }
  for key in keys { _ = sitting.press(key) }
  (sitting.press(""), sitting.bench, Fs.files["gap.txt"])
}

test "anywhere in a try, Ctrl-S does what Esc and then Ctrl-S would" (plays: Plays) {
  set_time_limit(120s)
  opened = each(samples.gap, samples.slip)
  var ready = Sitting.new(opened)
  _ = ready.press("\r" + plays.map(play => play.keys).join(""))
  for file in [opened, "hello"] {
    expect outcome(ready, file, ["\x13"]) == outcome(ready, file, ["\x1b", "\x13"])
  }
}
