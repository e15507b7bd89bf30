// A try that's left and taken up again, against the same keys in a game that's never left.
import system { FakeDisk }
import ./app { App }
import ./samples { quit_question }
import ./sessions { Maker, Player }
import ./workshop_view { Bench }

with Fs, Disk, FileInfo, FileControl = FakeDisk.new()

table Play    | keys: Text {
  nothing     | ""
  step        | "d"
  nearly_home | "r" + samples.nearly_home
  run_home    | "A"
  win         | "r" + samples.short_win_keys
  fall        | "r{samples.on_fading_bridge}..."
  undo        | "u"
  restart     | "r"
  forecast    | "f"
}

table Visit      | keys: Text {
  nothing        | ""
  rename         | "t!\t!\r"
  more_body      | "+"
  there_and_back | "+-"
  paint          | "w#s"
  refused_try    | "wwwwa.\rudssss"
  undo           | "u"
}

// She plays, and then the maker leaves the try and visits the workshop.
data Round { play: Play, visit: Visit }
type Rounds = List<Round> where 2 <= it.size <= 5

fn check_quitting(edit maker: Maker, has_try: Bool) {
  loss = if maker.bench.shop.has_unsaved_changes() {
    "Your changes"
  } else if has_try {
    "Your try"
  } else {
    "Nothing"
  }

  expect maker.press("q").contains(quit_question(loss))
  maker.session.send_keys("n")
}

test "however a try is left, it loses no turn unless it's won or the layout changes" (
  rounds: Rounds,
) {
  set_time_limit(120s)
  var maker = Maker.new(), keys = ""
  for round in rounds {
    made = maker.bench.shop.draft
    keys.add(round.play.keys)
    var player = Player.new(App.new([made.hollow()]))
    in_play = player.press(keys)
    game = player.game()
    in_try = maker.press("\r" + round.play.keys)
    expect in_try.lines()[0].contains("  {made.name}  ")
    expect in_try.lines()[0].ends_with("turn {game.turns}")

    // A try has its own words for a win.
    is_won = game.stage() == :won
    rows = if is_won { 21 } else { 24 }
    expect in_try.lines()[1..rows] == in_play.lines()[1..rows]

    has_try = not is_won and game.turns > 0
    check_quitting(edit maker, has_try)
    _ = maker.press("\x1b")
    _ = maker.press(round.visit.keys)
    is_kept = not is_won and maker.bench.shop.draft.layout == made.layout
    check_quitting(edit maker, has_try and is_kept)
    if not is_kept { keys = "" }
  }
}

type Plays = List<Play> where it.size <= 3

// The screen, the workshop and the file after these keys, each of which is typed by itself.
fn outcome(ready: Maker, file: Text, keys: [Text]) -> (Text, Bench, List<u8>) {
  Fs.files["gap.txt"] = copy file.bytes
  var maker = Maker.at(ready.bench)
  for key in keys { _ = maker.press(key) }
  (maker.press(""), maker.bench, Fs.files["gap.txt"])
}

test "anywhere in a try, Ctrl-S does what Esc and then Ctrl-S would" (plays: Plays) {
  set_time_limit(120s)
  opened = each(samples.gap, samples.slip)
  var ready = Maker.new(opened)
  _ = ready.press("\r" + plays.map(play => play.keys).join(""))
  for file in [opened, "hello"] {
    expect outcome(ready, file, ["\x13"]) == outcome(ready, file, ["\x1b", "\x13"])
  }
}
