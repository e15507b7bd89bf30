// A run is step after step in one direction, with nothing drawn until the last of them.
import ./game { Game, after }
import ./grid { Direction }

fn is_at_landmark(current: Game) -> Bool {
  spot = current.position
  current.flakes.has(spot) or spot == current.place.home or spot == current.place.moss
}

// The game as she sets off, and after each step up to a landmark or a refusal.
pub fn course(start: Game, direction: Direction) -> List<Game> {
  var games: List<Game> = [start]
  while after(games[games.size - 1], :step(direction)) is some(next) {
    games.push(next)
    if is_at_landmark(next) { break }
  }

  games
}
