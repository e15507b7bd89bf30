// Whether a design is fair to play.
import ./design { Design, Layout }
import ./flaws { Flaw }
import ./game { Action, Game }
import ./hollow { Hollow }

// Moves are counted from 1.
pub type Unfair = flawed(Flaw) | no_solution | refused_move(Size) | no_win

pub fn Unfair.reason(self) -> Text {
  match self {
    :flawed(flaw) => flaw.message
    :no_solution => "It has no solution."
    :refused_move(number) => "Move {number} of the solution is refused."
    :no_win => "The solution doesn't win."
  }
}

// The game after these moves, or none if one of them is refused.
spec fn played(start: Game, moves: [Action]) -> Game? {
  last = moves.last() else return start
  game.after(try played(start, moves[..moves.size - 1]), last)
}

// Plays these moves from the start, and says what keeps them from being a solution.
pub fn fault_in(place: Hollow, moves: [Action]) -> Unfair? {
  claim if result is none {
    played(Game.new(place), moves) is some(end) and end.stage() == :won
  }

  var current = Game.new(place)
  for at, move in moves {
    invariant played(Game.new(place), moves[..at]) == current

    current.act(move) catch _ { return :refused_move(at + 1) }
  }

  if current.stage() == :won { none } else { :no_win }
}

// The hollow to play, which has no flaw and is known to have a way to win.
pub fn playable(made: Design) -> Hollow {
  claim if succeeds { flaws.first_in(Game.new(result)) is none }
  claim if succeeds {
    made.solution is some(moves)
      and fault_in(result, moves) is none
      and result.maker_turns == moves.size
  }

  moves = made.solution else []
  place = Hollow { ..made.hollow(), maker_turns: moves.size }
  if flaws.first_in(Game.new(place)) is some(flaw) { fail Unfair.flawed(flaw) }
  if made.solution is none { fail Unfair.no_solution }
  if fault_in(place, moves) is some(fault) { fail fault }
  place
}
