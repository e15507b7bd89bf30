// A run is step after step in one direction, with nothing drawn until the last of them.
import ./game { Game, after }
import ./grid { Direction }
import ./tube { Tube }

fn is_at_landmark(current: Game) -> Bool {
  spot = current.position
  current.flakes.has(spot) or spot == current.place.home or spot == current.place.moss
}

// The game as she sets off, and after each step up to a landmark or a refusal.
fn full_course(start: Game, direction: Direction) -> List<Game> {
  var games: List<Game> = [start]
  while after(games[games.size - 1], :step(direction)) is some(next) {
    games.push(next)
    if is_at_landmark(next) { break }
  }

  games
}

// A tube's countdown. One that isn't fading has the whole of its warning still to come.
fn countdown(each: Tube) -> Int {
  if each.is_fading() { each.turns_left() } else { tube.warning_turns + 1 }
}

// Whether part of this tube's warning would be missed if only the first and last games were drawn.
fn hides_warning(games: [Game], at: grid.LinkIndex) -> Bool {
  shown = countdown(games[0].slime.tubes[at])
  gives_way = any turn in 1..games.size {
    games[turn - 1].slime.tubes[at].is_bridge and not games[turn].slime.tubes[at].is_bridge
  }

  countdown(games[games.size - 1].slime.tubes[at]) < shown - 1 or (gives_way and shown > 1)
}

// The game as she sets off, and after each step of her run. A bridge has to show as fading for four
// turns before it gives way, so she goes only as far as she can without hiding one of those.
pub fn course(start: Game, direction: Direction) -> List<Game> {
  var games = full_course(start, direction)
  while any at in 0..grid.link_count { hides_warning(games, at) } { _ = games.pop() }
  games
}
