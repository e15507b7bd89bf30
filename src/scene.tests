import ./hollow { Hollow }
import ./hollows
import ./playing { played }

const span = Hollow.from_map("", "", 200, "Ho  oM\n..  ..")

fn top_row(moves: Text) -> Text { draw(played(span, moves)).text().lines()[1] }

test "a bridge joins the flakes, between home and the moss" {
  expect top_row("").contains("[Ж]░(●)━━━━━━━━━(●)░♣♣♣")
  expect top_row(">").contains("[⌂]░(Ж)━━━━━━━━━(●)░♣♣♣")
}

test "a starved bridge counts down on the screen, and then is a thin tube" {
  expect top_row(">o.....").contains("Ж━━━━━━━━━━(●)")
  expect top_row(">o......").contains("Ж╍4╍━╍4╍━╍4(●)")
  expect top_row(">o.........").contains("Ж╍1╍━╍1╍━╍1(●)")
  expect top_row(">o..........").contains("Ж──────────(●)")
  expect top_row(">o............").contains("Ж┄┄┄─┄┄┄─┄┄(●)")
}

test "a bridge that runs down the screen counts down too" {
  shaft = Hollow.from_map("", "", 200, "Ho\n# \nMo")
  expect draw(played(shaft, ">")).text().lines()[2].contains("┃")
  expect draw(played(shaft, ">o.......")).text().lines()[2].contains("3")
}

test "a fall is marked" { expect top_row(">o>.........").contains("×") }

test "the pulse moves along a tube that carries food, and not along a starving one" {
  (fed, starving) = (played(span, ">"), played(span, ">o"))
  expect draw(fed, beat: 0).runs() != draw(fed, beat: 3).runs()
  expect draw(fed, beat: 0).text() == draw(fed, beat: 3).text()
  expect draw(starving, beat: 0).runs() == draw(starving, beat: 3).runs()
}

// This reads only the screen, as a player would.
test "every bridge over a chasm counts down on the screen before it gives way" {
  set_time_limit(120s)
  at = each(0..hollows.all.size)
  var current = Game.new(hollows.all[at]), shown = List.filled(grid.link_count, Text())
  for move in playing.solutions[at].bytes {
    forecast = current.outlook()
    lines = draw(current, forecast).text().lines().map(line => line.char_list())
    earlier = current.slime
    current.act(playing.action_of(move))
    for link in grid.links.filter(
      link => earlier.tube(link).is_bridge and not current.place.is_firm(link)
    ) {
      column = 4 + 2 * (link.from.x + link.to.x)
      shown[link.index()].push_char(lines[1 + link.from.y + link.to.y][column])
      if not current.slime.tube(link).is_bridge {
        last_four = shown[link.index()].char_list().last_items(4).map(mark => mark.to_digit(10))
        expect last_four.size == 4 and not last_four.has(none) and last_four[3] == 1
      }
    }
  }
}
