import ./hollow { Hollow }
import ./hollows
import ./playing { played }
import ./reading
import ./samples { span }

fn top_row(moves: Text) -> Text { draw(played(span, moves)).text().lines()[1] }

test "a bridge joins the flakes, between home and the moss" {
  expect top_row("").contains("[Ж]░(●)━━━━━━━━━(●)░♣♣♣")
  expect top_row(">").contains("[⌂]░(Ж)━━━━━━━━━(●)░♣♣♣")
}

test "a starved bridge counts down on the screen, and then is a thin tube" {
  expect top_row(">o.....").contains("Ж━━━━━━━━━━(●)")
  expect top_row(">o......").contains("Ж╍4╍━╍4╍━╍4(●)")
  expect top_row(">o.........").contains("Ж╍1╍━╍1╍━╍1(●)")
  expect top_row(">o..........").contains("Ж──────────(●)")
  expect top_row(">o............").contains("Ж┄┄┄─┄┄┄─┄┄(●)")
}

test "a bridge that runs down the screen counts down too" {
  shaft = Hollow.from_map("", "", 200, "Ho\n#~\nMo")
  expect draw(played(shaft, ">")).text().lines()[2].contains("┃")
  expect draw(played(shaft, ">o.......")).text().lines()[2].contains("3")
}

test "a fall is marked" { expect top_row(">o>.........").contains("×") }

test "the pulse moves along a tube that carries food, and not along a starving one" {
  (fed, starving) = (played(span, ">"), played(span, ">o"))
  expect draw(fed, beat: 0).runs() != draw(fed, beat: 3).runs()
  expect draw(fed, beat: 0).text() == draw(fed, beat: 3).text()
  expect draw(starving, beat: 0).runs() == draw(starving, beat: 3).runs()
}

// This reads only the screen, as a player would.
test "every bridge over a chasm counts down on the screen before it gives way" {
  set_time_limit(120s)
  at = each(0..hollows.all.size)
  var current = Game.new(hollows.all[at]), shown = List.filled(grid.link_count, Text())
  for move in playing.solutions[at].bytes {
    forecast = current.outlook()
    lines = draw(current, forecast).text().lines().map(line => line.char_list())
    earlier = current.slime
    current.act(playing.action_of(move))
    for link in grid.links.filter(
      link => earlier.tube(link).is_bridge and not current.place.is_firm(link)
    ) {
      column = 4 + 2 * (link.from.x + link.to.x)
      shown[link.index()].push_char(lines[1 + link.from.y + link.to.y][column])
      if not current.slime.tube(link).is_bridge {
        last_four = shown[link.index()].char_list().last_items(4).map(mark => mark.to_digit(10))
        expect last_four.size == 4 and not last_four.has(none) and last_four[3] == 1
      }
    }
  }
}

// One line of tube runs both across and down, over both wood and chasm.
const elbow = Hollow.from_map("", "", 300, "Ho..~~\n#####~\n#####~\n#####.\n#####.\n#####oM")

// Each turn while the elbow's bridge is starved to nothing and then grown again.
fn elbow_life() -> List<Game> { playing.history(elbow, ">o" + ".".repeat(14) + "o.....") }

test "a tube is drawn as what it is, all through its life and whichever way it runs" {
  life = elbow_life()
  shaft = Link { from: Spot { x: 5, y: 1 }, to: Spot { x: 5, y: 2 } }
  expect life.map(current => Int(current.slime.tube(shaft).thickness))
    == [24, 24, 23, 22, 21, 20, 19, 18, 17, 16, 15, 14, 13, 9, 5, 1, 0, 4, 8, 12, 16, 20, 24]

  beat = each(0..8)
  for current in life {
    expect reading.misdrawn(draw(current, beat: beat).text().lines(), current) == []
  }
}

test "each turn of each solution is drawn as it is, with and without the forecast" {
  set_time_limit(120s)
  at = each(0..hollows.all.size)
  for beat, current in playing.history(hollows.all[at], playing.solutions[at]) {
    expect reading.misdrawn(draw(current, beat: beat).text().lines(), current) == []

    later = current.outlook()
    expect reading.misdrawn(draw(current, later, beat).text().lines(), current, later) == []
  }
}

test "a flake at home or on the moss is still seen, and so is a fall" {
  current = played(span, each(">o<o", ">o<ov", ">>>>o>o", ">>>>o>ov", ">o>........."))
  expect reading.misdrawn(draw(current).text().lines(), current) == []
}

test "every joint has the arms that its number says" {
  (number, way) = (each(0..16), each(Direction.all))
  has_arm = (number >> Int(way)) % 2 == 1
  expect reading.heavy_arms(way).contains("{heavy_joints[number]}") == has_arm
  expect reading.light_arms(way).contains("{light_joints[number]}") == has_arm
}

test "only a bridge glows, and only a fading one has the color of a warning" {
  beat = each(0..8)
  for current in elbow_life() {
    rows = draw(current, beat: beat).runs()
    for link in grid.links.filter(link => current.slime.tube(link).thickness > 0) {
      (column, row) = middle_of(link)
      style = rows[row].flat_map(run => List.filled(run.text.char_count(), run.style))[column]
      glows = style.background != terrain.backdrop(elbow, column, row)
      expect glows == current.slime.tube(link).is_bridge
      expect (style.color == Look.fading.color) == current.slime.tube(link).is_fading()
    }
  }
}

test "the forecast marks a tube rightly, whatever it is now and whatever it will be" {
  life = elbow_life()
  current = life[each(0..life.size)]
  for later in life {
    expect reading.misdrawn(draw(current, later.slime).text().lines(), current, later.slime) == []
  }
}

// A mold that has bridges along just these links.
fn bridging(links: [Link]) -> Mold {
  var slime = Mold.new(10_000), flows: mold.Flows = [0; grid.link_count]
  for link in links { flows[link.index()] = mold.flake_flow }
  for _ in 0..6 { slime.adjust(flows) }
  slime
}

// Tries forecasts in which all the bridges give way, then every second one, and every third.
fn expect_clear_forecasts(current: Game) {
  bridges = grid.links.filter(link => current.slime.tube(link).is_bridge)
  for stride in 1..=3 {
    for offset in 0..stride {
      lost = Set.of(bridges.filter(link => (link.from.x + link.from.y) % stride == offset))
      later = bridging(bridges.filter(link => not lost.has(link)))
      screen = draw(current, later).text()
      expect reading.crossed_out(screen.lines()) == lost
      expect reading.misdrawn(screen.lines(), current, later) == []
    }
  }
}

test "an x is seen on just the bridges that will give way, wherever she stands as they fade" {
  set_time_limit(120s)
  var current = played(elbow, ">o" + ".".repeat(each(0..=9)))
  for move in ">>>>vvvvv".bytes {
    expect_clear_forecasts(current)

    // After a long wait, the bridge is gone before she has crossed it.
    current.act(playing.action_of(move)) catch :no_bridge | :game_over { return }
  }

  expect_clear_forecasts(current)
}

test "an x is seen on just the bridges that will give way, however the flakes lie in a solution" {
  set_time_limit(120s)
  at = each(0..hollows.all.size)
  for current in playing.history(hollows.all[at], playing.solutions[at]) {
    if current.slime.tubes.any(each => each.is_fading()) { expect_clear_forecasts(current) }
  }
}

test "a joint has the color of its tubes" {
  for current in elbow_life()[..15] {
    (column, row) = terrain.cell_of(Spot { x: 5, y: 0 })
    styles =
      draw(current).runs()[row].flat_map(run => List.filled(run.text.char_count(), run.style))
    link = Link { from: Spot { x: 4, y: 0 }, to: Spot { x: 5, y: 0 } }
    expect styles[column].color == look_of(current.slime.tube(link)).color
  }
}
