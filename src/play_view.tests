import ./hollow
import ./hollows
import ./playing { keys_for }
import ./reading
import ./sessions { Player }

fn screen_after(keys: Text, size: (Int, Int) = (80, 24)) -> Text {
  var player = Player.new(size: size)
  player.press(keys)
}

// Sets the first hollow's near flake at the brink, and waits for the bridge.
const bridged = "dd dddd ......"

test "the first screen has the hollow, its hint and the keys" {
  for part in [
    "The First Bridge",
    "[Ж]",
    "♣♣♣",
    "Lift the near one",
    "117 in tubes + 8 spare",
    "q quit",
  ] {
    expect screen_after("").contains(part)
  }
}

test "the arrows, wasd and hjkl all walk" {
  by_arrows = screen_after("\x1b[C\x1b[C\x1b[A\x1b[A\x1b[D\x1b[B")
  expect by_arrows.contains("turn 6")
  expect screen_after("ddwwas") == by_arrows and screen_after("llkkhj") == by_arrows
}

test "each capital runs, and so does each arrow with Shift" {
  (keys, walk) = each(
    (each("W", "K", "\x1b[1;2A"), "ww"),
    (each("S", "J", "\x1b[1;2B"), "ss"),
    (each("A", "H", "\x1b[1;2D"), "a"),
    (each("D", "L", "\x1b[1;2C"), "dd"),
  )
  expect screen_after(keys) == screen_after(walk)
}

test "she can't run in the help, or in a terminal that's too small" {
  expect screen_after("?D\x1b[1;2C?") == screen_after("")

  var player = Player.new(size: (79, 24))
  _ = player.press("D\x1b[1;2C")
  expect player.state == PlayScreen.new()
}

test "a run over a starving bridge stops at each turn of its warning, and can be undone" {
  starving = bridged + " ..."
  expect screen_after(starving + "D") == screen_after(starving + "ddd")
  for left in 1..=4 {
    keys = starving + "DADA".first_bytes(5 - left)
    expect screen_after(keys).lines()[10].contains("╍{left}╍")
  }

  expect screen_after(starving + "Du") == screen_after(starving)
}

test "a dot and z both wait" {
  expect screen_after(".").contains("turn 1") and screen_after("z") == screen_after(".")
}

test "Space lifts a flake" { expect screen_after("dd ").contains("Carrying ●") }

test "a refused action is explained, and takes no turn" {
  expect screen_after(" ").contains("no flake here") and screen_after(" ").contains("turn 0")
  expect screen_after("ddddddd").contains("She needs a thick tube")
  expect not screen_after(" d").contains("no flake here")
  expect screen_after("www").contains("The bark is too hard")
  expect screen_after(bridged + " d ").contains("It has to go on wood")
}

test "the first hollow is won by crossing and coming back" {
  expect screen_after(bridged + "d".repeat(10)).contains("get home")
  expect screen_after(bridged + "d".repeat(10) + "a".repeat(16)).contains("Home in 40 turns!")
}

test "a fading bridge under her is announced on each of its last four turns" {
  on_bridge = bridged + " d"
  expect not screen_after(on_bridge + "....").contains("fading")
  for left in 1..=4 {
    expect screen_after(on_bridge + ".".repeat(9 - left)).contains("off within {left} turn")
  }

  expect screen_after(on_bridge + ".".repeat(9)).contains("gave way")
}

test "on a bridge that runs down the screen, the warning gives the countdowns beside her" {
  (steps, left) = each((4, 2), (6, 1))
  lines = screen_after("4sssddd sddd ..... " + "w".repeat(steps)).lines()
  row = 18 - 2 * steps
  expect lines[row].char_list()[32] == 'Ж'
  expect [row - 1, row + 1].all(at => "{lines[at].char_list()[32]}" == "{left}")
  expect lines[21].contains("off within {left} turn")
}

test "neither a refused key nor the forecast takes the place of that warning" {
  left = each(1..=4)
  keys = bridged + " d" + ".".repeat(9 - left) + each("w", "s", " ", "f", "ff", "wf", "fw", "\r")
  expect screen_after(keys)
    .lines()[21]
    .starts_with(" The bridge under her is fading! Get her off within {left} turn")
}

test "the warning doesn't promise a step along a bridge that's about to go" {
  last_turn = bridged + " d" + ".".repeat(8)
  expect screen_after(last_turn + "d").contains("The bridge gave way")
  expect screen_after(last_turn).lines()[21]
    == " The bridge under her is fading! Get her off within 1 turn, or she may fall."
}

test "with 1 turn left she can still walk off the bridge, but she can't wait" {
  last_turn = bridged + " d" + ".".repeat(8)
  safe = screen_after(last_turn + "a")
  expect safe.contains("turn 25") and not safe.contains("fading") and not safe.contains("gave way")
  expect screen_after(last_turn + "au.").contains("The bridge gave way")
}

test "between two countdowns the warning gives the longer, though a step along the other drops her" {
  keys = "dd dddd .... dda"
  expect screen_after(keys).contains("╍3╍Ж╍1╍") and screen_after(keys).contains("within 3 turns")
  expect not screen_after(keys + "..a").contains("gave way")
  expect screen_after(keys + "d").contains("gave way")
}

// From each turn of each solution she lifts or sets a flake if she can, walks on, and then dawdles.
test "she can wait for as long as the warning allows, wherever it finds her" {
  set_time_limit(120s)
  var warnings = Set<Text>()
  for at, solution in playing.solutions {
    for turn, start in playing.history(hollows.all[at], solution) {
      var current = copy start
      for move in ("o" + solution[turn..].first_bytes(4) + ".".repeat(10)).bytes {
        current.act(playing.action_of(move)) catch _ { continue }
        if not current.is_in_danger() { continue }

        warning = fading_warning(current).text
        turns = warning.words().filter_map(word => word.to_int())[0]
        expect warning.contains("Get her off within {turns} turn")

        var later = copy current
        for _ in 0..turns - 1 { later.act(:wait) }
        expect later.stage() != :fallen
        warnings.add(warning)
      }
    }
  }

  expect warnings.size == 4
}

test "there's no warning while she's on wood beside a fading bridge" {
  screen = screen_after(bridged + " " + ".".repeat(7))
  expect screen.contains("Ж╍3╍") and not screen.contains("fading")
}

test "a terminal that's too small says so, and no turn passes on it" {
  var player = Player.new(size: each((79, 24), (80, 23), (60, 20)))
  expect player.press("ddq").contains("at least 80 by 24")
  expect player.game().turns == 0 and player.session.has_quit()
}

test "a large terminal has the game in its middle" {
  expect screen_after("", (100, 30)).lines()[3].starts_with(" ".repeat(11) + "Bridges of Slime")
}

test "a digit picks a hollow, whose hint fits on the screen" {
  at = each(0..hollows.all.size)
  lines = screen_after("{at + 1}").lines()
  expect lines[0].contains(hollows.all[at].name)
  expect "{lines[21].trim()} {lines[22].trim()}".trim() == hollows.all[at].hint
}

test "the title has her best result in a hollow that she has won" {
  expect not screen_after("").lines()[0].contains("best")
  expect screen_after(keys_for(playing.solutions[0]) + "r").lines()[0].contains("best 40  turn 0")
}

test "the title lights up the hollows that she has won, and highlights the one that she's in" {
  has_color = each(true, false)
  var player = Player { ..Player.new(), has_color }
  frame = player.frame_after("2" + keys_for(playing.solutions[1]) + "5")
  for number in 1..=8 {
    run = frame.runs()[0].first_where(run => run.text.has(u8('0' + number))) else panic("no digit")
    expect run.style.bold == (number == 2) and run.style.dim == (number != 2 and not has_color)
    expect (run.style.color == scene.moss_color) == (number == 2)
    expect run.style.reverse == (number == 5)
  }
}

test "r starts the hollow again" { expect screen_after("2ddr") == screen_after("2") }

test "Enter leads through every hollow, and out of the log" {
  expect screen_after(keys_for(playing.solutions[0])).contains("Press Enter")
  expect screen_after(keys_for(playing.solutions.join("\r"))).contains("You have crossed it!")
}

test "u and Backspace take back a fall" {
  last_turn = bridged + " d" + ".".repeat(8)
  expect screen_after(last_turn + "." + each("u", "\x7f")) == screen_after(last_turn)
}

test "the forecast shows what Space would do, and takes no turn" {
  at_brink = screen_after("dd ddddff")
  expect at_brink.contains("if she sets a flake here") and at_brink.contains("turn 7")
  expect at_brink.lines()[10].contains("═══")
  expect screen_after(bridged + "ff").lines()[10].contains("━x━")
  expect screen_after("ff").contains("stand on a flake")
  expect screen_after("fff") == screen_after("")
}

test "the forecast's caption says what it supposes, and what its marks mean" {
  (keys, supposing) = each(
    ("ddf", "the flakes stay as they lie"),
    ("ddff", "she lifts this flake"),
    ("dd dff", "she sets a flake here"),
  )
  lines = screen_after(keys).lines()
  expect "{lines[21].trim()} {lines[22].trim()}".starts_with(
    "Forecast, if {supposing}: ═══ will be a bridge, ··· will be too thin, and x will give way."
  )
}

test "the forecast marks a fading bridge without hiding its warning" {
  fading = bridged + " d" + ".".repeat(6)
  expect screen_after(fading + "f").lines()[10].contains("╺x3xЖx3x━x3x━x3x━x3(●)")
  expect screen_after(fading + "f").contains("off within 3 turns")
}

// These columns of the row that home is on in most hollows.
fn middle_row_after(keys: Text, first: Int, last: Int) -> Text {
  screen_after(keys).lines()[10].char_list()[first..=last].map(glyph => "{glyph}").join("")
}

test "the forecast marks a fading bridge that lies between her and a flake" {
  keys = "dd dddd .... dddd"
  expect middle_row_after(keys, 48, 52) == "Ж╍2(●"
  expect screen_after(keys + "..").contains("The bridge gave way")
  expect middle_row_after(keys + "f", 48, 52).contains("x")
}

test "a fading bridge that will hold has no mark, though its neighbors will give way" {
  keys = "5ddd ..dddd wa ............sddd wwawa "
  for turns in [0, 2, 40] {
    expect middle_row_after(keys + ".".repeat(turns), 25, 25) == "╍"
  }

  expect not middle_row_after(keys + "f", 24, 28).contains("x")
}

test "time alone takes no turn, even while she's in danger" {
  var player = Player.new()
  _ = player.press(each("", bridged + " d" + ".".repeat(6)) + each("", "f", "?"))
  before = player.game()
  for _ in 0..5 {
    player.session.advance(1s)
    _ = player.press("")
  }

  expect player.game() == before
}

test "the pulse moves as time passes" {
  var player = Player.new()
  first = player.frame_after("")
  player.session.advance(450ms)
  second = player.frame_after("")
  expect first.runs() != second.runs() and first.text() == second.text()
}

test "a slip of q doesn't lose her win" {
  var player = Player.new()
  frame = player.frame_after(keys_for(playing.solutions[0]) + "\rddqqy")
  expect not player.session.has_quit()

  lines = frame.text().lines()
  expect lines[0].contains("Too Many Mouths") and lines[0].ends_with("turn 2")
  expect lines[23].contains("q quit")
  expect frame.runs()[0].any(run => run.text == "1" and run.style.color == scene.moss_color)

  expect player.press("u").lines()[0].ends_with("turn 1")
}

test "q quits from the help too" {
  var player = Player.new()
  _ = player.press("?q")
  expect player.session.has_quit()
}

test "? opens the help, and no turn passes until it's closed" {
  expect screen_after("?").contains("How to play") and screen_after("?").contains("Press Esc")
  expect screen_after("?dd. " + each("?", "\x1b")) == screen_after("")
}

test "the help's legend says what each tube on the screen means" {
  for entry in ["┄┄─  A tube that's too thin", "━━━  A bridge.", "╍3╍  A fading bridge"] {
    expect screen_after("?").contains(entry)
  }
}

fn cells_after(keys: Text) -> List<List<(Char, Style)>> {
  var player = Player.new()
  player.frame_after(keys).runs().map(row => reading.cells_of(row))
}

test "each sample in the help looks as it does in the log" {
  var in_log = List<(Char, Style)>()
  for waits in [0, 7, 10, 12] {
    for row in cells_after(bridged + " " + ".".repeat(waits))[1..20] { in_log.extend(row) }
  }

  // Wood has a grain, so any of its shades will do.
  wood = in_log.filter(((glyph, _)) => glyph == '░').map(((_, style)) => style.background)
  for row, cells in cells_after("?") {
    for column, (glyph, sample) in cells {
      if glyph == ' ' or not reading.is_help_sample(column, row) { continue }

      expect in_log.any(((other, style)) => {
        are_on_wood = wood.has(sample.background) and wood.has(style.background)
        background = if are_on_wood { sample.background } else { style.background }
        other == glyph and sample == Style { ..style, background }
      })
    }
  }
}

test "the help explains running, and has the walking keys in lowercase" {
  for part in ["wasd or hjkl walk", "With Shift you run", "One undo takes a run back."] {
    expect screen_after("?").contains(part)
  }
}

test "the help explains a countdown as the warning does" {
  expect screen_after("?")
    .contains("╍3╍  A fading bridge. You have to be off it within that many turns.")
}

test "the status counts the flakes that she carries" {
  expect screen_after("").contains("Carrying none ")
  expect screen_after("5ddd w ss ").contains("Carrying ●●● ")
}

table Press | keys: Str {
  up        | "w"
  down      | "s"
  left      | "a"
  right     | "d"
  run_up    | "W"
  run_down  | "S"
  run_left  | "A"
  run_right | "D"
  flake     | " "
  wait      | "."
  linger    | "....."
  forecast  | "f"
  undo      | "u"
  restart   | "r"
  go_on     | "\r"
}

type Presses = List<Press> where it.size <= 20

// Keys at random seldom get her onto a bridge, so they start from some way through a solution.
test "whatever she presses, the screen shows the game as it is" (
  at: app.HollowIndex,
  head_start: u8,
  presses: Presses,
) {
  set_time_limit(120s)
  var sitting = App.new()
  sitting.enter(at)
  solution = playing.solutions[at]
  for move in solution.bytes[..head_start % solution.size] { sitting.act(playing.action_of(move)) }

  var player = Player.new(sitting)
  for press in presses {
    earlier = player.game()
    screen = player.press(press.keys)
    current = player.game()
    expect reading.misdrawn(screen.lines()[1..], current, player.state.sitting.forecast()) == []
    expect screen.contains("The bridge under her is fading!") == current.is_in_danger()
    if current.is_in_danger() {
      expect screen.contains("within {current.turns_left_at(current.position)} turn")
    }

    in_tubes = current.slime.tubes.sum(each => Int(each.thickness))
    expect screen.contains("Mold {in_tubes} in tubes + {current.place.body - in_tubes} spare")

    // A key takes one turn at most, a run one for each spot that it covers, and the forecast none.
    if press == :forecast { expect current == earlier }
    if press is :run_up | :run_down | :run_left | :run_right {
      (from, to) = (earlier.position, current.position)
      expect current.turns == earlier.turns + (to.x - from.x).abs() + (to.y - from.y).abs()
    } else if press is not :undo {
      expect current.turns <= earlier.turns + press.keys.size
    }
  }
}

// The screen after these keys, in a sitting that has only these hollows.
fn lines_with(places: app.Places, keys: Text) -> List<Text> {
  var player = Player.new(App.new(places))
  screen = player.press(keys)
  screen.lines().map(line => Text(line))
}

test "the title, the digits and the help follow the number of hollows" {
  count = each(1..=8)
  places = copy hollows.all[..count]
  digits = " 1 2 3 4 5 6 7 8"[..2 * count]
  expect lines_with(places, "")[0].starts_with(" Bridges of Slime  {digits}   The First Bridge")
  expect lines_with(places, "{count}")[0].contains(places[count - 1].name)
  expect lines_with(places, "d{count + 1}") == lines_with(places, "d")

  picking = if count == 1 { "" } else { "1 to {count} pick a hollow, " }
  expect lines_with(places, "?")[19].contains("u undoes, r restarts, {picking}and q quits.")
}

test "the ending comes once all the hollows are won, however many there are" {
  count = each(1..=3)
  places = copy hollows.all[..count]
  for won in 1..=count {
    lines = lines_with(places, keys_for(playing.solutions[..won].join("\r")))
    expect lines[22].ends_with("You have crossed it!") == (won == count)
    expect not lines[21].contains("maker")
  }
}

test "the ending shows to its last word, however many turns she and the maker took" {
  (waits, maker_turns) = (each(0, 60, 960), each(40, 100, 1000))
  place = hollow.Hollow { ..hollows.all[0], maker_turns }
  lines = lines_with([place], ".".repeat(waits) + keys_for(playing.solutions[0]))
  last = if waits == 0 and maker_turns == 40 { "That was the last hollow. " } else { "" }
  expect "{lines[21].trim()} {lines[22].trim()}"
    == "Home in {40 + waits} turns! Its maker took {maker_turns} turns. {last}She leads her brood "
      + "out of the log, into the wet green morning. You have crossed it!"
}

test "the title and the status have room for the longest name and the most flakes" {
  place = hollow.Hollow.from_map("x".repeat(20), "", 999, "Hoooooooooooo~M")
  lines = lines_with(List.filled(8, place), "d ".repeat(12))
  expect lines[0].contains("8   {place.name} ") and lines[0].ends_with(" turn 24")
  expect lines[20].contains("Carrying {"●".repeat(12)}   Mold ") and lines[20].ends_with(" spare")
}
