import ./hollow { Hollow }
import ./hollows
import ./playing { played }

// The columns that she stands in during a run, after these moves.
fn columns_of(place: Hollow, moves: Text, direction: Direction) -> List<Int> {
  course(played(place, moves), direction).map(each => Int(each.position.x))
}

// With one flake, there's no mold.
const lane = Hollow.from_map("", "", 100, "..H..o..M..#\n...~")

test "a run ends on a flake, the moss or home, and may start from one" {
  expect columns_of(lane, "", :right) == [2, 3, 4, 5]
  expect columns_of(lane, ">>>", :right) == [5, 6, 7, 8]
  expect columns_of(lane, ">>>", :left) == [5, 4, 3, 2]
  expect columns_of(lane, ">>", :right) == [4, 5]
}

test "a flake stops her only where it lies now" {
  expect columns_of(lane, ">>>o<<", :right) == [3, 4, 5, 6, 7, 8]
  expect columns_of(lane, ">>>o>o<<<", :right) == [3, 4, 5, 6]
}

test "a run stops before bark, the edge of the log or an open chasm" {
  expect columns_of(lane, ">>>>>>", :right) == [8, 9, 10]
  expect columns_of(lane, "", :left) == [2, 1, 0]
  expect columns_of(lane, "v<<", :right) == [0, 1, 2]
}

test "a run has no steps if the first is refused, or the try is over" {
  expect columns_of(lane, "", :up) == [2]
  expect columns_of(lane, ">>>>>><<<<<<", :left) == [2]
}

// The flakes start with a bridge between them, which starves once she lifts one.
const long_span = Hollow.from_map("", "", 400, "Ho~~~~~~~~oM\n............")

test "a run stops as a bridge starts to fade, and not before" {
  expect columns_of(long_span, ">o", :right) == [1, 2, 3, 4, 5, 6, 7]
  ending = played(long_span, ">o>>>>>>")
  expect ending.turns_left_at(ending.position) == 4
}

test "while a countdown drops she runs a step at a time, and falls only once it has shown 1" {
  var current = played(long_span, ">o....>>"), shown = List<Int>()
  while not current.is_over() {
    shown.push(current.turns_left_at(current.position))
    games = course(current, :right)
    expect games.size == 2
    current = games[1]
  }

  expect shown == [4, 3, 2, 1] and current.stage() == :fallen
}

test "a bridge that she isn't on stops her too, until it has shown its last turn" {
  expect columns_of(long_span, ">ov", :right) == [1, 2, 3, 4, 5, 6]
  expect columns_of(long_span, ">ov.......", :right) == [1, 2]
  expect columns_of(long_span, ">ov........", :right).last() == 11
}

test "a bridge that stays fading doesn't stop her" {
  start = played(hollows.all[4], ">>>o..>>>>o^<o............v>>>o^^<^<o" + ".".repeat(40))
  expect start.slime.tubes.any(each => each.is_fading())
  games = course(start, :down)
  expect games.size > 3 and games == full_course(start, :down)
}

test "a bridge that fades and recovers within a run doesn't stop her" {
  start = played(hollows.all[1], ">^^^o>vvvvo>>vvo>^o")
  games = course(start, :left)
  expect games.size == 6 and not start.slime.tubes.any(each => each.is_fading())
  expect games.any(each => each.slime.tubes.any(dipped => dipped.turns_left() == 3))
}

// Whether a player who sees only these two games misses no part of a bridge's four turns of
// warning. The thicknesses are written out again here: a bridge shows 4 at 17, and 1 at 14.
fn is_fair_cut(before: Game, later: Game, fallen: Set<grid.Link>) -> Bool {
  grid.links.all(link => {
    (seen, now) = (before.slime.tube(link), later.slime.tube(link))
    if fallen.has(link) and not (seen.is_bridge and seen.thickness == 14) { return false }
    if not now.is_bridge or now.thickness >= 17 { return true }
    seen.is_bridge and seen.thickness <= now.thickness + 1
  })
}

// A plain model of a run. She walks until a refusal, a flake, home or the moss, and the run ends at
// the last of those turns that it's fair to stop at.
fn model_run(start: Game, direction: Direction) -> Game {
  var walker = copy start, ending = copy start, fallen = Set<grid.Link>()
  stops = start.flakes + [start.place.home, start.place.moss]
  loop {
    standing = grid.links.filter(link => walker.slime.tube(link).is_bridge)
    walker.act(:step(direction)) catch _ { break }
    fallen.extend(standing.filter(link => not walker.slime.tube(link).is_bridge))
    if is_fair_cut(start, walker, fallen) { ending = walker }
    if stops.has(walker.position) { break }
  }

  ending
}

test "each run from each turn of each solution matches a plain model, with a flake moved or not" {
  set_time_limit(120s)
  at = each(0..hollows.all.size)
  var cut_short = 0
  for reached in playing.history(hollows.all[at], playing.solutions[at]) {
    for start in [reached, after(reached, :handle_flake) else reached] {
      for direction in Direction.all {
        games = course(start, direction)
        expect games.last() == model_run(start, direction)
        expect (games.size == 1) == (after(start, :step(direction)) is none)
        if games.size < full_course(start, direction).size { cut_short += 1 }
      }
    }
  }

  expect cut_short > 0
}
