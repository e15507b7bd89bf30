// The lattice that a hollow is laid out on. The springtail stands on spots, and tubes grow along
// the links between neighboring spots.

// This is as much as an 80 by 24 terminal can show.
pub const columns = 19
pub const rows = 9
pub const spot_count = columns * rows

// Each spot numbers the link to its right and the one below it. Those that would leave the grid
// have a number too, which is never used.
pub const link_count = 2 * spot_count

pub type Column = Int where 0 <= it < columns
pub type Row = Int where 0 <= it < rows
pub type SpotIndex = Int where 0 <= it < spot_count
pub type LinkIndex = Int where 0 <= it < link_count

pub table Direction | dx: Int | dy: Int {
  up                | 0       | -1
  down              | 0       | 1
  left              | -1      | 0
  right             | 1       | 0
}

pub data Spot { x: Column, y: Row }

// `to` is to the right of `from`, or below it.
pub data Link { from: Spot, to: Spot }

pub fn Spot.at(x: Int, y: Int) -> Spot? { Spot { x: try Column.of(x), y: try Row.of(y) } }

// Spots are numbered down each column, so that neighbors' numbers differ by at most `rows`.
pub fn Spot.index(self) -> SpotIndex { @x * rows + @y }

pub fn Spot.toward(self, direction: Direction) -> Spot? {
  Spot.at(@x + direction.dx, @y + direction.dy)
}

pub fn Spot.link(self, direction: Direction) -> Link? {
  // It joins this spot to the one that a step that way leads to.
  claim (result is none) == (@toward(direction) is none)
  claim if result is some(link) and @toward(direction) is some(other) {
    (link.from, link.to) == (self, other) or (link.from, link.to) == (other, self)
  }

  claim if result is some(link) { link.from.x <= link.to.x and link.from.y <= link.to.y }

  other = try @toward(direction)
  match direction {
    :right | :down => Link { from: self, to: other }
    :left | :up => Link { from: other, to: self }
  }
}

pub fn Link.is_vertical(self) -> Bool { @from.x == @to.x }

pub fn Link.index(self) -> LinkIndex {
  2 * @from.index() + if @is_vertical() { 1 } else { 0 }
}

// Every spot, in the order of their numbers.
pub const spots: List<Spot> = List.filled_by(spot_count, i => Spot { x: i / rows, y: i % rows })

// Every spot, in the order that a map is read.
pub const spots_by_row: List<Spot> = spots.sorted_by(spot => spot.y)

// A proof can't look inside a constant list, so the build works this out.
const are_in_order: Bool = is_in_order(spots)

fn is_in_order(list: [Spot]) -> Bool {
  list.size == spot_count and every at in 0..list.size { list[at].index() == at }
}

pub proof fn is_listed(spot: Spot) {
  claim spots.has(spot)

  prove are_in_order
  prove spots[spot.index()].index() == spot.index()
}

pub const links: List<Link> =
  spots.filter_map(spot => spot.link(:right)) + spots.filter_map(spot => spot.link(:down))

test "spots are listed in the order of their numbers" {
  for at, spot in spots { expect spot.index() == at }
}

test "each link has a number of its own" {
  expect links.size == 18 * 9 + 19 * 8
  expect Set.of(links.map(link => link.index())).size == links.size
}

test "a link is the same from either end, and none leaves the grid" {
  expect Spot { x: 3, y: 4 }.link(:right) == Spot { x: 4, y: 4 }.link(:left)
  expect Spot { x: 3, y: 4 }.link(:down) == Spot { x: 3, y: 5 }.link(:up)
  expect Spot { x: 0, y: 4 }.link(:left) is none
  expect Spot { x: 3, y: 8 }.link(:down) is none
}
