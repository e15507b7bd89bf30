// One stretch of the log: its ground, and how things lie when the springtail arrives.
import ./grid { Link, Spot }

// She walks on wood. The mold spreads over wood and chasms alike. Bark stops them both.
pub type Ground = wood | chasm | bark

// The mold's body units. A few thousand would fill every link with the thickest tube.
pub type Body = Int where 0 <= it <= 10_000

pub data Hollow {
  name: Text,
  hint: Text,
  body: Body,
  ground: [Ground; grid.spot_count],
  home: Spot,
  moss: Spot,
  flakes: List<Spot>,

  // The length of its solution, if it came from a file.
  maker_turns: Size? = none,
}

// Reads a map in which # is bark, ~ is a chasm and a dot is wood. H is home, M is moss and o is an
// oat flake, each on wood. Whatever the map leaves out is bark. A bad built-in map stops the build,
// and a file's map is checked before it gets here.
pub fn Hollow.from_map(name: Str, hint: Str, body: Body, map: Str) -> Hollow {
  var ground = [Ground.bark; grid.spot_count], flakes = List<Spot>()
  var home: Spot? = none, moss: Spot? = none
  for y, line in map.lines() {
    for x, mark in line.bytes {
      spot = Spot.at(x, y) else panic("the map is too large")
      ground[spot.index()] = match mark {
        '#' => :bark
        '~' => :chasm
        '.' | 'H' | 'M' | 'o' => :wood
        else => panic("the map has an unknown mark")
      }

      if mark == 'H' { home = spot }
      if mark == 'M' { moss = spot }
      if mark == 'o' { flakes.push(spot) }
    }
  }

  Hollow {
    name,
    hint,
    body,
    ground,
    home: home else panic("the map has no home"),
    moss: moss else panic("the map has no moss"),
    flakes,
  }
}

pub fn Hollow.at(self, spot: Spot) -> Ground { @ground[spot.index()] }

// Whether the mold can grow a tube along this link.
pub fn Hollow.is_open(self, link: Link) -> Bool {
  @at(link.from) != :bark and @at(link.to) != :bark
}

// Whether this link can be walked with no bridge.
pub fn Hollow.is_firm(self, link: Link) -> Bool {
  @at(link.from) == :wood and @at(link.to) == :wood
}

test "a map gives the ground, the landmarks and the flakes" {
  hollow = Hollow.from_map("", "", 50, "Ho~oM\n.#")
  expect hollow.home == Spot { x: 0, y: 0 } and hollow.moss == Spot { x: 4, y: 0 }
  expect hollow.flakes == [Spot { x: 1, y: 0 }, Spot { x: 3, y: 0 }]
  expect hollow.at(Spot { x: 1, y: 0 }) == :wood and hollow.at(Spot { x: 2, y: 0 }) == :chasm
  expect hollow.at(Spot { x: 1, y: 1 }) == :bark and hollow.at(Spot { x: 9, y: 5 }) == :bark
}

test "the mold crosses chasms, and only wood is firm" {
  hollow = Hollow.from_map("", "", 50, "H.~M#")
  row = grid.links.filter(link => link.to.y == 0 and link.to.x <= 4)
  expect row.map(link => hollow.is_open(link)) == [true, true, true, false]
  expect row.map(link => hollow.is_firm(link)) == [true, false, false, false]
}
