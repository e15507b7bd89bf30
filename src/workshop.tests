import ./samples { gap, gap_with, long_win_moves, without_solution }

fn opened(text: Text) -> Workshop { Workshop.new(text.bytes) }

fn Workshop.text(self) -> Text { design_text.write(@draft) }

fn Workshop.paint_at(edit self, x: grid.Column, y: grid.Row, mark: Mark) {
  @cursor = Spot { x, y }
  @paint(mark)
}

const middle_row = ".H.o....~~~~o....M."

test "a new hollow is The First Bridge, with no hint or solution" {
  expect Workshop.new(none).text() == "name: New Hollow\nbody: 125\nmap:\n{samples.gap_map}"
}

test "a solution is kept if it wins, even in a flawed hollow, and otherwise dropped" {
  kept = each(gap, gap_with("map:\n#", "map:\n."))
  expect opened(kept).text() == kept

  shop = opened(gap_with(long_win_moves, each("", "o", long_win_moves[..39], long_win_moves + ".")))
  expect shop.text() == without_solution(gap) and not shop.has_unsaved_changes()
}

test "the cursor starts at home, passes over anything and stops at the edges" {
  var shop = opened(gap)
  expect shop.cursor == Spot { x: 1, y: 4 }
  for (direction, x, y) in [(Direction.up, 1, 0), (:right, 18, 0), (:down, 18, 8), (:left, 0, 8)] {
    for _ in 0..20 { shop.move_cursor(direction) }
    expect shop.cursor == Spot { x, y }
  }

  expect not shop.has_unsaved_changes()
}

test "painting replaces what was there, and drops the solution" {
  (x, mark, row) = each(
    (0, Mark.bark, "#H.o....~~~~o....M."),
    (3, :chasm, ".H.~....~~~~o....M."),
    (3, :wood, ".H......~~~~o....M."),
    (9, :flake, ".H.o....~o~~o....M."),
    (9, :home, "...o....~H~~o....M."),
    (12, :moss, ".H.o....~~~~M......"),
  )
  var shop = opened(gap)
  shop.paint_at(x, 4, mark)
  expect shop.text() == without_solution(gap_with(middle_row, row)) and shop.has_unsaved_changes()
}

test "painting what's already there isn't a change" {
  (x, mark) = each((0, Mark.wood), (1, :home), (3, :flake), (9, :chasm), (17, :moss))
  var shop = opened(gap)
  shop.paint_at(x, 4, mark)
  expect shop.text() == gap and shop.past.is_empty()
}

test "home and the moss can't be painted over" {
  var shop = opened(gap)
  mark = each(Mark.all)
  if mark != :home { expect shop.paint_at(1, 4, mark) fails :covers_home }
  if mark != :moss { expect shop.paint_at(17, 4, mark) fails :covers_moss }
  expect shop.text() == gap
}

test "there's room for twelve flakes and no more" {
  var shop = opened(gap)
  for x in 0..10 { shop.paint_at(x, 0, :flake) }
  expect shop.paint_at(10, 0, :flake) fails :many_flakes
  expect shop.preview.start.flakes.size == 12
}

test "the body stays from 1 to 999" {
  (body, units, after) = each(("6", -5, "1"), ("5", -5, "5"), ("994", 5, "999"), ("995", 5, "995"))
  var shop = opened(without_solution(gap_with("125", body)))
  if after == body { expect shop.add_body(units) fails :bad_body } else { shop.add_body(units) }
  expect shop.text() == without_solution(gap_with("125", after))
}

test "changing the body back doesn't bring back the solution, but undo does" {
  var shop = opened(gap)
  shop.add_body(5)
  shop.add_body(-5)
  expect shop.text() == without_solution(gap) and shop.has_unsaved_changes()

  for _ in 0..3 { shop.undo() }
  expect shop.text() == gap and not shop.has_unsaved_changes()
}

type Choice = paint(grid.Column, grid.Row, Mark) | add_body(i8) | undo

test "whatever is changed, it opens again as it's shown, and undo retraces it" (
  choices: List<Choice>,
) {
  set_time_limit(120s)
  var shop = opened(gap), trail: List<Text> = [gap]
  for choice in choices.first_items(20) {
    match choice {
      :paint(x, y, mark) => shop.paint_at(x, y, mark) catch _ {}
      :add_body(units) => shop.add_body(units) catch _ {}
      :undo => {
        shop.undo()
        if trail.size > 1 { _ = trail.pop() }
        expect trail.last() == shop.text()
      }
    }

    if trail.last() != shop.text() { trail.push(shop.text()) }
    reopened = opened(shop.text())
    expect reopened.draft == shop.draft and reopened.preview == shop.preview
    expect shop.has_unsaved_changes() == (shop.text() != gap)
  }
}
