// A hollow that a player has made. Its types hold the limits of a file, so any Design can be saved
// and opened again.
import ./game { Action }
import ./grid
import ./hollow { Hollow, Mark }
import ./message_rows

pub const max_flakes = 12
pub const max_moves = 1000

fn is_printable(text: Str) -> Bool { text.bytes.all(byte => byte is ' '..='~') }

// What a file may hold.
pub type Name = Text where 1 <= it.size <= 20 and is_printable(it)
pub type Hint = Text where is_printable(it) and message_rows.fit(it)
pub type Body = Int where 1 <= it <= 999
pub type Moves = List<Action> where it.size <= max_moves

// A mark for each spot, by its number.
pub type Marks = [Mark; grid.spot_count]
  where it.count(mark => mark == :home) == 1
    and it.count(mark => mark == :moss) == 1
    and it.count(mark => mark == :flake) <= max_flakes

// All that decides how a hollow plays.
pub data Layout { body: Body, marks: Marks }

// An empty hint is no hint.
pub data Design { name: Name, hint: Hint = "", layout: Layout, solution: Moves? = none }

pub fn Layout.of(place: Hollow) -> Layout {
  var marks = [Mark.bark; grid.spot_count]
  for spot in grid.spots {
    marks[spot.index()] = match place.at(spot) {
      :bark => :bark
      :chasm => :chasm
      _ if spot == place.home => :home
      _ if spot == place.moss => :moss
      :wood => if place.flakes.has(spot) { :flake } else { :wood }
    }
  }

  Layout { body: Body(place.body), marks: Marks(marks) }
}

pub fn Layout.hollow(self) -> Hollow { Hollow.from_marks("", "", @body, @marks) }

pub fn Design.hollow(self) -> Hollow { Hollow { ..@layout.hollow(), name: @name, hint: @hint } }

pub const name_rule = "The name has to be 1 to 20 printable ASCII characters."
pub const hint_rule = "The hint has to be printable ASCII that fits the two rows of message."
pub const body_rule = "The body has to be a number from 1 to 999."
pub const landmark_rule = "The map needs exactly one home and one moss."
pub const flake_rule = "The map can have at most 12 flakes."
