// Helpers for tests that play the game.
import extra/tui { Key }
import ./game { Action, Game }
import ./hollow { Hollow }

// A move is one of ^ v < > to step, o to handle a flake, or a dot to wait.
pub fn action_of(move: u8) -> Action {
  match move {
    '^' => :step(:up)
    'v' => :step(:down)
    '<' => :step(:left)
    '>' => :step(:right)
    'o' => :handle_flake
    '.' => :wait
    else => panic("unknown move")
  }
}

// The keys that make these moves.
pub fn keys_for(moves: Text) -> Text {
  moves.replace("^", "w").replace("v", "s").replace("<", "a").replace(">", "d").replace("o", " ")
}

// Fails at the first move that's refused.
pub fn played(place: Hollow, moves: Text) -> Game {
  var current = Game.new(place)
  for move in moves.bytes { current.act(action_of(move)) }
  current
}

// The game at its start, and after each of these moves.
pub fn history(place: Hollow, moves: Text) -> List<Game> {
  var current = Game.new(place), games: List<Game> = [current]
  for move in moves.bytes {
    current.act(action_of(move))
    games.push(current)
  }

  games
}

// A way to win each hollow, in order.
pub const solutions: List<Text> = [
  ">>o>>>>o......>>>>>>>>>><<<<<<<<<<<<<<<<", ">^^^o>vvvvo>>vvo>^^>^^>>v>>>>>>>><<<<<<<<^<<<<<<<<v",
  ">^o>>vo<<vo>>^>>>>>>>>^^^ovvv>>>>>><<<<<<<<<<<<<<<<<",
  ">>^^>^>>>o>>>>vo^<<<<<<<v<vvvv>vo>>v>>>>>^o......^^^^^^<<<<<<<<<<vvv",
  ">>>^ovo>>>>>>......>>>>>>>><<o<<<<<<o<o<o<o........<<<<<<",
  ">^^>^>>o>>>>>o<<<<<<<<vvvvv>v>>..o>>>>>vo^.....>^>>^>^<vv<<v<<<<<<<<<<^^^",
  ">o>>>>o>>^^^^>>>vo^<<<vvvvvvvv>>>^o......^^^><^^^ovvvvvvov<<<<<<<<<<^ov>>>>>^^^^^^^^<<<<<vo......vvv",
  ">^o>o<vo>^>>>>>^o>>>vvvv>v>>>>>>^<v<<<<<^<^^^^<<<<v<<<<<<v",
]

// Every key of a plain keyboard, whether or not the game has a use for it.
pub fn every_key() -> List<Key> {
  named: List<Key> = [
    :enter,
    :tab,
    :backspace,
    :escape,
    :up,
    :down,
    :left,
    :right,
    :home,
    :end,
    :page_up,
    :page_down,
    :insert,
    :delete,
    :function(1),
  ]
  named + List.filled_by(95, at => Key.char(Char(u8(' ' + at))))
}
