// One stretch of the log: its ground, and how things lie when the springtail arrives.
import ./grid { Link, Spot }

// She walks on wood. The mold spreads over wood and chasms alike. Bark stops them both.
pub type Ground = wood | chasm | bark

// What a map has at a spot.
pub table Mark | symbol: u8 | ground: Ground {
  bark         | '#'        | :bark
  chasm        | '~'        | :chasm
  wood         | '.'        | :wood
  flake        | 'o'        | :wood
  home         | 'H'        | :wood
  moss         | 'M'        | :wood
}

pub fn Mark.from_symbol(symbol: u8) -> Mark? { Mark.all.first_where(mark => mark.symbol == symbol) }

// An amount of the mold's body. A few thousand units would fill every link with the thickest tube.
pub type BodyUnits = Int where 0 <= it <= 10_000

pub data Hollow {
  name: Text,
  hint: Text,
  body: BodyUnits,
  ground: [Ground; grid.spot_count],
  home: Spot,
  moss: Spot,
  flakes: List<Spot>,

  // The length of its solution, if it came from a file.
  maker_turns: Size? = none,
}

// The order of the flakes could change how a flow is rounded, and so which solutions win. They're
// always listed row by row, however they were painted.
fn spots_with(mark: Mark, marks: [Mark; grid.spot_count]) -> List<Spot> {
  grid.spots_by_row.filter(spot => marks[spot.index()] == mark)
}

// There's a mark for each spot, by its number, and they have to include home and the moss.
pub fn Hollow.from_marks(
  name: Str,
  hint: Str,
  body: BodyUnits,
  marks: [Mark; grid.spot_count],
) -> Hollow {
  var ground = [Ground.bark; grid.spot_count]
  for spot in grid.spots { ground[spot.index()] = marks[spot.index()].ground }

  Hollow {
    name,
    hint,
    body,
    ground,
    home: spots_with(:home, marks).first() else panic("the map has no home"),
    moss: spots_with(:moss, marks).first() else panic("the map has no moss"),
    flakes: spots_with(:flake, marks),
  }
}

// Reads a map that's written in the source, where a bad one stops the build or a test. Whatever it
// leaves out is bark. A file's map is read by design_text, which says what's wrong with it.
pub fn Hollow.from_map(name: Str, hint: Str, body: BodyUnits, map: Str) -> Hollow {
  var marks = [Mark.bark; grid.spot_count]
  for y, line in map.lines() {
    for x, symbol in line.bytes {
      spot = Spot.at(x, y) else panic("the map is too large")
      marks[spot.index()] = Mark.from_symbol(symbol) else panic("the map has an unknown mark")
    }
  }

  Hollow.from_marks(name, hint, body, marks)
}

pub fn Hollow.at(self, spot: Spot) -> Ground { @ground[spot.index()] }

// Whether the mold can grow a tube along this link.
pub fn Hollow.is_open(self, link: Link) -> Bool {
  @at(link.from) != :bark and @at(link.to) != :bark
}

// Whether this link can be walked with no bridge.
pub fn Hollow.is_firm(self, link: Link) -> Bool {
  @at(link.from) == :wood and @at(link.to) == :wood
}

test "a map gives the ground, the landmarks and the flakes" {
  hollow = Hollow.from_map("", "", 50, "Ho~oM\n.#")
  expect hollow.home == Spot { x: 0, y: 0 } and hollow.moss == Spot { x: 4, y: 0 }
  expect hollow.flakes == [Spot { x: 1, y: 0 }, Spot { x: 3, y: 0 }]
  expect hollow.at(Spot { x: 1, y: 0 }) == :wood and hollow.at(Spot { x: 2, y: 0 }) == :chasm
  expect hollow.at(Spot { x: 1, y: 1 }) == :bark and hollow.at(Spot { x: 9, y: 5 }) == :bark
}

test "the flakes are listed row by row" {
  expect Hollow.from_map("", "", 50, "H.o\no.M").flakes
    == [Spot { x: 2, y: 0 }, Spot { x: 0, y: 1 }]
}

test "the mold crosses chasms, and only wood is firm" {
  hollow = Hollow.from_map("", "", 50, "H.~M#")
  row = grid.links.filter(link => link.to.y == 0 and link.to.x <= 4)
  expect row.map(link => hollow.is_open(link)) == [true, true, true, false]
  expect row.map(link => hollow.is_firm(link)) == [true, false, false, false]
}
