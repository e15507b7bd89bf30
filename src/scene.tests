import ./hollow { Hollow }
import ./playing { played }

const span = Hollow.from_map("", "", 200, "Ho  oM\n..  ..")

fn top_row(moves: Text) -> Text { draw(played(span, moves)).text().lines()[1] }

test "a bridge joins the flakes, between home and the moss" {
  expect top_row("").contains("[Ж]░(●)━━━━━━━━━(●)░♣♣♣")
  expect top_row(">").contains("[⌂]░(Ж)━━━━━━━━━(●)░♣♣♣")
}

test "a starved bridge counts down on the screen, and then is a thin tube" {
  expect top_row(">o.....").contains("Ж━━━━━━━━━━(●)")
  expect top_row(">o......").contains("Ж╍4╍━╍4╍━╍4(●)")
  expect top_row(">o.........").contains("Ж╍1╍━╍1╍━╍1(●)")
  expect top_row(">o..........").contains("Ж──────────(●)")
  expect top_row(">o............").contains("Ж┄┄┄─┄┄┄─┄┄(●)")
}

test "a bridge that runs down the screen counts down too" {
  shaft = Hollow.from_map("", "", 200, "Ho\n# \nMo")
  expect draw(played(shaft, ">")).text().lines()[2].contains("┃")
  expect draw(played(shaft, ">o.......")).text().lines()[2].contains("3")
}

test "a fall is marked" { expect top_row(">o>.........").contains("×") }

test "the pulse moves along a tube that carries food, and not along a starving one" {
  (fed, starving) = (played(span, ">"), played(span, ">o"))
  expect draw(fed, beat: 0).runs() != draw(fed, beat: 3).runs()
  expect draw(fed, beat: 0).text() == draw(fed, beat: 3).text()
  expect draw(starving, beat: 0).runs() == draw(starving, beat: 3).runs()
}
