// A run is step after step in one direction, with nothing drawn until the last of them.
import ./game { Game, after }
import ./grid { Direction }
import ./tube { Tube }

fn is_at_landmark(current: Game) -> Bool {
  spot = current.position
  current.flakes.has(spot) or spot == current.place.home or spot == current.place.moss
}

spec fn is_on_a_stop(current: Game) -> Bool {
  (current.flakes + [current.place.home, current.place.moss]).has(current.position)
}

// Each of these games is one ordinary step after the one before, and she passes nothing to stop at.
pub spec fn are_steps(games: [Game], start: Game, direction: Direction) -> Bool {
  games.size > 0
    and games[0] == start
    and (every turn in 1..games.size { after(games[turn - 1], :step(direction)) == games[turn] })
    and (every turn in 1..games.size - 1 { not is_on_a_stop(games[turn]) })
}

// The game as she sets off, and after each step up to a landmark or a refusal.
fn full_course(start: Game, direction: Direction) -> List<Game> {
  claim are_steps(result, start, direction)
  claim (result.size > 1 and is_on_a_stop(result[result.size - 1]))
    or after(result[result.size - 1], :step(direction)) is none

  var games: List<Game> = [start]
  while after(games[games.size - 1], :step(direction)) is some(next) {
    invariant are_steps(games, start, direction)
    invariant games.size == 1 or not is_on_a_stop(games[games.size - 1])

    games.push(next)
    if is_at_landmark(next) { break }
  }

  games
}

// A tube's countdown. One that isn't fading has the whole of its warning still to come.
fn countdown(each: Tube) -> Int {
  if each.is_fading() { each.turns_left() } else { tube.warning_turns + 1 }
}

spec fn gives_way_on(games: [Game], turn: Int, at: Int) -> Bool {
  0 < turn < games.size
    and 0 <= at < grid.link_count
    and games[turn - 1].slime.tubes[at].is_bridge
    and not games[turn].slime.tubes[at].is_bridge
}

// With only the first and the last of these games drawn, this tube's countdown skips no number, and
// it gives way on no turn unless it was shown on its last.
spec fn keeps_warning(games: [Game], at: grid.LinkIndex) -> Bool {
  first = games.first() else return true
  shown = first.slime.tubes[at]
  tube.may_be_shown_next(shown, games[games.size - 1].slime.tubes[at])
    and every turn in 1..games.size {
      if gives_way_on(games, turn, at) { shown.turns_left() == 1 }
    }
}

spec fn keeps_warnings(games: [Game]) -> Bool {
  every at in 0..grid.link_count { keeps_warning(games, at) }
}

// Whether part of this tube's warning would be missed if only the first and last games were drawn.
fn hides_warning(games: [Game], at: grid.LinkIndex) -> Bool {
  claim result == not keeps_warning(games, at)

  shown = countdown(games[0].slime.tubes[at])
  gives_way = any turn in 1..games.size {
    games[turn - 1].slime.tubes[at].is_bridge and not games[turn].slime.tubes[at].is_bridge
  }

  countdown(games[games.size - 1].slime.tubes[at]) < shown - 1 or (gives_way and shown > 1)
}

fn hides_any_warning(games: [Game]) -> Bool {
  claim result == not keeps_warnings(games)

  for at in 0..grid.link_count {
    if hides_warning(games, at) { return true }
  }

  false
}

proof fn one_step_keeps_warnings(games: [Game], direction: Direction) {
  require games.size == 1 or (games.size == 2 and after(games[0], :step(direction)) == games[1])
  claim keeps_warnings(games)
}

// She never runs to a fall unless the bridges at that spot showed 1 as she set off.
pub proof fn falls_only_when_warned(games: [Game], direction: Direction) {
  require games.size > 1 and are_steps(games, games[0], direction) and keeps_warnings(games)
  require games[games.size - 1].stage() == :fallen
  claim games[0].turns_left_at(games[games.size - 1].position) == 1

  last = games.size - 1
  spot = games[last].position
  prove games[last - 1].turns_left_at(spot) == 1
  prove every way: Direction {
    if spot.link(way) is some(link) {
      keeps_warning(games, link.index())
        and not games[last].slime.tube(link).is_bridge
        and gives_way_on(games, last, link.index()) == games[last - 1].slime.tube(link).is_bridge
    }
  }
}

// The game as she sets off, and after each step of her run. A bridge has to show as fading for four
// turns before it gives way, so she goes only as far as she can without hiding one of those.
pub fn course(start: Game, direction: Direction) -> List<Game> {
  claim are_steps(result, start, direction) and keeps_warnings(result)
  claim (result.size == 1) == (after(start, :step(direction)) is none)

  // It's cut short only where going any further would hide a warning.
  spec full = full_course(start, direction)
  claim result.size <= full.size and result == full[..result.size]
  claim every size in result.size + 1..=full.size { not keeps_warnings(full[..size]) }

  var games = full_course(start, direction)
  while hides_any_warning(games) {
    prove games.size > 2 by {
      if games.size <= 2 { one_step_keeps_warnings(games, direction) }
    }

    _ = games.pop()
  }

  games
}
