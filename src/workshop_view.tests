import system { FakeDisk }
import extra/tui
import ./app { App }
import ./design_text
import ./game { Game }
import ./grid { Spot }
import ./playing { keys_for }
import ./reading
import ./samples {
  gap, gap_with, long_win_moves, on_fading_bridge, quit_question, short_win_moves, without_solution,
}
import ./sessions { Maker, Player }

with Fs, Disk, FileInfo, FileControl = FakeDisk.new()

fn screen_after(keys: Text, text: Text = gap) -> Text {
  var maker = Maker.new(text)
  maker.press(keys)
}

test "it shows the name, the body, the verdict and the keys" {
  for part in ["The Narrow Gap", "no changes", "Body 125   Won in 40 turns.", "# bark", "q quit"] {
    expect screen_after("").contains(part)
  }
}

test "it says so when a file's solution is dropped, until the next key" {
  text = gap_with("o......>", "o...>")
  expect screen_after("", text).contains("Not won yet.\n The file's solution doesn't win")
  expect not screen_after("d", text).contains("doesn't win")
}

fn has_cursor_at(screen: Str, spot: Spot) -> Bool {
  cells = screen.lines().map(line => line.char_list())
  (column, row) = (4 * spot.x + 4, 2 * spot.y + 2)
  screen.count("╔") == 1 and cells[row - 1][column - 2] == '╔' and cells[row + 1][column + 2] == '╝'
}

test "the arrows, wasd and hjkl move the cursor, which starts at home" {
  expect has_cursor_at(screen_after(""), Spot { x: 1, y: 4 })
  keys = each("\x1b[C\x1b[C\x1b[A\x1b[A\x1b[D\x1b[B", "ddwwas", "llkkhj")
  expect has_cursor_at(screen_after(keys), Spot { x: 2, y: 3 })
}

test "the cursor doesn't run, and H still moves home" {
  expect screen_after("WASDJKL\x1b[1;2A\x1b[1;2C") == screen_after("")
  expect text_after("dH").contains("..Ho....~~~~o....M.")
}

test "bark is refused at home and drops the solution elsewhere, and u brings that back" {
  var maker = Maker.new()
  refused = maker.press("#")
  expect refused.contains("That's home.") and refused.contains("no changes")

  painted = maker.press("w#")
  expect painted.contains("Not won yet.") and painted.contains("unsaved changes")
  expect maker.press("u") == screen_after("w")
}

test "a change that would make the file malformed is explained" {
  expect screen_after("d".repeat(16) + "H").contains("That's the moss.")
  expect screen_after("w" + "do".repeat(11)).contains("at most 12 flakes")
  expect screen_after("-".repeat(25)).contains("Body 5     Not won yet.\n The body has to be")
}

table Press | keys: Str {
  up        | "w"
  down      | "s"
  left      | "a"
  right     | "d"
  far_right | "ddddddd"
  bark      | "#"
  wall      | "wwwwwwww#s#s#s#s#s#s#s#s#"
  chasm     | "~"
  wood      | "."
  flake     | "o"
  home      | "H"
  moss      | "M"
  more      | "++++++++"
  less      | "-"
  undo      | "u"
}

type Presses = List<Press> where it.size <= 15

test "whatever is pressed, it draws the hollow as play would start it" (presses: Presses) {
  set_time_limit(120s)
  var maker = Maker.new()
  for press in presses {
    screen = maker.press(press.keys)
    shop = maker.bench.shop
    start = Game.new(design_text.parse(design_text.write(shop.draft)).hollow())
    expect reading.misdrawn(screen.lines()[1..], start) == []
    expect has_cursor_at(screen, shop.cursor) and screen.contains("Body {start.place.body} ")
  }
}

test "q asks, and says whether anything would be lost" {
  expect screen_after("+q").lines()[23] == " {quit_question("Your changes")}"
  expect screen_after(each("q", "+uq", "#q")).contains("Quit? Nothing would be lost.")
  expect screen_after("w+q.") == screen_after("w+")
}

test "in a terminal that's too small, nothing changes, and q still asks" {
  var maker = Maker.new()
  _ = maker.press("+")
  maker.session.resize((60, 20))
  before = maker.bench
  expect maker.press("+w#uy").contains("at least 80 by 24") and maker.bench == before
  expect maker.press("q").contains("would be lost") and not maker.session.has_quit()
  expect maker.press("q").contains("at least 80 by 24") and not maker.session.has_quit()

  _ = maker.press("qy")
  expect maker.session.has_quit()
}

// The file that would be saved after these keys.
fn text_after(keys: Text, text: Text = gap) -> Text {
  var maker = Maker.new(text)
  _ = maker.press(keys)
  maker.file_text()
}

test "below its title, a try looks just as play does" {
  keys = each("", " ", "ddff", "dd u", "ddr", on_fading_bridge, on_fading_bridge + "...")
  var player = Player.new(App.new([design_text.parse(gap).hollow()]))
  in_play = player.press(keys)
  in_try = screen_after("\r" + keys)
  expect in_try.lines()[1..] == in_play.lines()[1..]
  expect in_try.starts_with(" Bridges of Slime   Esc to workshop   The Narrow Gap")
}

test "in a try, the digits and the keys for changes do nothing, and nor does Enter before a win" {
  expect screen_after("\rdd12#~oM+-t\r") == screen_after("\rdd")
  expect Fs.files.is_empty()
}

test "in a try, H runs and doesn't move home" {
  expect screen_after("\rddH") == screen_after("\rddaa")
  expect screen_after("\rddwH\x1b") == screen_after("")
}

test "Esc comes back from a try, to the workshop as it was" {
  keys = each("", "dd ", on_fading_bridge + "...", keys_for(long_win_moves))
  expect screen_after("w\r{keys}\x1b") == screen_after("w")
}

test "a solution leaves out what was refused, undone or restarted" {
  (opening, rest) = (keys_for(long_win_moves[..5]), keys_for(long_win_moves[5..]))
  keys = each(" ff..uu{opening}", "dw.r{opening}", "{opening}rwwuuu", "{opening}d\x7f")
  expect text_after("\r" + keys + rest, without_solution(gap)) == gap
}

test "a solution has each step of a run, and none of one that was undone or restarted" {
  opening = each("D D", "WuD DD", "DSrD D", "D DrDuu", "d\x1b[1;2C DAu")
  expect text_after("\r{opening} ......DDAAA", without_solution(gap)) == gap
}

test "a win is kept at once, whatever she does next, and u in the workshop takes it back" {
  won = "\r" + keys_for(short_win_moves)
  expect screen_after(won).contains("Home in 38 turns! The solution that's kept takes 38.")
  expect screen_after(won + "q").contains("Your changes would be lost")
  expect text_after(won + each("", "u", "r", "ru", "\x1b"))
    == gap_with(long_win_moves, short_win_moves)
  expect screen_after(won + "\ru") == screen_after("")
}

test "a win that's no shorter isn't a change" {
  expect screen_after("\r..{keys_for(short_win_moves)}\r") == screen_after("")
}

test "a win of 1,000 moves is kept, and a longer one isn't" {
  set_time_limit(120s)
  var maker = Maker.new(without_solution(gap))
  too_long = maker.press("\r" + ".".repeat(961) + keys_for(long_win_moves))
  expect too_long.contains("Home in 1001 turns! That's too many to keep")
  expect maker.bench.shop.draft.solution is none

  shorter = maker.press("u".repeat(41) + keys_for(long_win_moves) + "\r")
  expect shorter.contains("Won in 1000 turns.")
}

// This is more than enough to empty a field.
const erase = "\x7f".repeat(30)

test "t shows the name and the hint, and Enter accepts both as one change that keeps the solution" {
  for part in ["Name  The Narrow Gap", "Hint  Bring the flakes closer.", "Esc cancel"] {
    expect screen_after("t").contains(part)
  }

  keys = "t{erase}q?u#+ wasd\t Or not.\r"
  expect text_after(keys)
    == gap_with("The Narrow Gap", "q?u#+ wasd").replace("closer.", "closer. Or not.")
  expect screen_after(keys + "u") == screen_after("")
  expect text_after("t\t{erase}\r") == gap_with(samples.hint_line, "")
}

test "Esc cancels the typing, and accepting the same words isn't a change" {
  expect screen_after(each("t!\t!\x1b", "t\r", "t{erase}\r\x1b")) == screen_after("")
  expect screen_after("+t\ru") == screen_after("")
}

test "the typing starts afresh at the name each time" {
  expect text_after("t\t!\rt?\r") == gap_with("Gap", "Gap?").replace("closer.", "closer.!")
}

test "a name or a hint that a file can't hold is refused, and can then be mended" {
  (keys, rule) = each(
    (erase, "The name has to be"),
    ("1234567", "The name has to be"),
    ("é", "The name has to be"),
    ("\té", "The hint has to be"),
    ("\t\nbody: 1", "The hint has to be"),
    ("\t" + " word".repeat(27), "The hint has to be"),
  )
  var maker = Maker.new()
  screen = maker.press("t{keys}\r")
  expect screen.contains(rule) and screen.contains("no changes") and screen.contains("Esc cancel")

  mended = maker.press("\x7f".repeat(200) + "ok\r")
  expect mended.contains("unsaved changes") and not mended.contains(rule)
}

test "what's been typed outlasts a terminal that's too small" {
  var maker = Maker.new()
  _ = maker.press("t!")
  maker.session.resize((60, 20))
  expect maker.press("x\r").contains("at least 80 by 24")
  expect maker.press("q").contains("Your changes would be lost")

  maker.session.resize((80, 24))
  expect maker.press("n\r").contains("Workshop   The Narrow Gap! ")
}

test "? explains the workshop, or in a try the game, and nothing happens until it's closed" {
  expect screen_after("?").contains("The workshop") and screen_after("?").contains("Press Esc")
  expect screen_after("?").contains("So do wasd and hjkl.")
  expect screen_after("\r?").contains("How to play") and screen_after("\r?").contains("you run")
  expect not screen_after("\r?").contains("pick a hollow")

  opening = each("", "\r")
  expect screen_after(opening + "?dd.+t\r\x13" + each("?", "\x1b")) == screen_after(opening)
  expect Fs.files.is_empty()
}

// With changes unsaved, on each kind of screen.
fn maker_with_changes(is_small: Bool) -> Maker {
  var maker = Maker.new()
  won = "\r" + keys_for(short_win_moves)
  _ = maker.press(each("+", "+#", "+?", "+t", "+t\t", "+\rdd", "+\r?", won, won + "?"))
  if is_small { maker.session.resize((60, 20)) }
  _ = maker.press("")
  maker
}

test "no single key quits, and none but Ctrl-S writes" {
  set_time_limit(120s)
  (is_small, mods) = each(
    (false, tui.Mods.plain),
    (true, tui.Mods.plain),
    (false, tui.Mods.ctrl),
    (false, tui.Mods.alt),
  )
  before = maker_with_changes(is_small).bench
  for key in playing.every_key() {
    if mods == :ctrl and key is :char('c' | 's') { continue }

    var maker = Maker.at(before, if is_small { (60, 20) } else { (80, 24) })
    maker.session.send_event(:key(key, mods))
    _ = maker.press("")
    expect not maker.session.has_quit() and Fs.files.is_empty()
  }
}

test "wherever q asks, any key but y leaves everything as it was, and y quits" {
  set_time_limit(120s)
  is_small = each(false, true)
  var maker = maker_with_changes(is_small)
  if maker.bench.mode is :typing(_) and not is_small { return }

  screen = maker.press("")
  before = maker.bench
  for key in playing.every_key().filter(key => key != :char('y')) {
    expect maker.press("q").contains("Your changes would be lost.")
    maker.session.send_event(:key(key, :plain))
    expect maker.press("") == screen and maker.bench == before
    expect not maker.session.has_quit()
  }

  _ = maker.press("q\x13qy")
  expect maker.session.has_quit() and Fs.files.is_empty()
}
