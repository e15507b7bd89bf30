// Paints a hollow's ground. Each cell of the terminal is two pixels, one above the other.
import extra/tui { Color, Frame, Style }
import ./grid { Spot }
import ./hollow { Ground, Hollow }

// Spots are four columns and two rows apart, which looks square, with a rim of bark around them.
pub const width = 4 * grid.columns + 4
pub const height = 2 * grid.rows + 1

// The column and row where a spot is drawn.
pub fn cell_of(spot: Spot) -> (Int, Int) { (4 * spot.x + 4, 2 * spot.y + 1) }

// From the least solid to the most. A cliff is the side of the wood, seen above the chasm.
table Surface | red: Int | green: Int | blue: Int | grain: Int | texture: Str {
  depths      | 12       | 12         | 20        | 0          | " "
  cliff       | 48       | 30         | 22        | 3          | " "
  wood        | 104      | 72         | 44        | 8          | "░"
  bark        | 58       | 52         | 48        | 9          | "▓"
}

// A number from -1 to 1 that looks random, and is always the same for a position.
fn noise(x: Int, y: Int) -> F64 {
  mixed = (u32.wrap(x) *% 0x9e37_79b1) ^ (u32.wrap(y) *% 0x85eb_ca6b)
  F64(((mixed ^ (mixed >> 15)) *% 0xc2b2_ae35) >> 24) / 127.5 - 1.0
}

// How much of the ground around a pixel is of this kind, from 0 to 1.
fn coverage(place: Hollow, kind: Ground, x: Int, y: Int) -> F64 {
  (left, top) = ((x - 4).floor_div(4), (y - 3).floor_div(4))
  var total = 0.0
  for column in left..=left + 1 {
    for row in top..=top + 1 {
      ground = if Spot.at(column, row) is some(spot) { place.at(spot) } else { :bark }
      across = 1.0 - F64(x - (4 * column + 4)).abs() / 4.0
      down = 1.0 - (F64(y - 4 * row) - 2.5).abs() / 4.0
      if ground == kind { total += across * down }
    }
  }

  total
}

// The edges are roughened, but never so far as to hide what a spot is.
fn ground_at(place: Hollow, x: Int, y: Int) -> Ground {
  edge = 0.48 + 0.1 * noise(x / 2, y)
  if coverage(place, :bark, x, y) > edge { return :bark }
  if coverage(place, :wood, x, y) >= coverage(place, :chasm, x, y) + edge - 0.55 {
    :wood
  } else {
    :chasm
  }
}

fn surface_at(place: Hollow, x: Int, y: Int) -> Surface {
  match ground_at(place, x, y) {
    :bark => :bark
    :wood => :wood
    :chasm => if ground_at(place, x, y - 1) == :wood { :cliff } else { :depths }
  }
}

fn Surface.shade(self, shift: Int) -> Color {
  :rgb(u8(@red + shift), u8(@green + shift), u8(@blue + shift))
}

pub const wood_color = Surface.wood.shade(0)
pub const chasm_color = Surface.depths.shade(0)

// The grain runs along the log, in streaks.
fn Surface.color(self, x: Int, y: Int) -> Color {
  @shade((F64(@grain) * noise((x + 3 * y) / 7, y)).to_int_clamped(-@grain, @grain))
}

// The color behind anything that's drawn in this cell.
pub fn backdrop(place: Hollow, column: Int, row: Int) -> Color {
  surface_at(place, column, 2 * row + 1).color(column, 2 * row)
}

// A dot marks each place where she can stand. Foxfire glimmers here and there in the depths.
fn decorate(edit frame: Frame, place: Hollow) {
  for spot in grid.spots {
    (column, row) = cell_of(spot)
    if place.at(spot) == :wood {
      put_speck(edit frame, place, column, row, "·", :rgb(156, 116, 76))
    }

    // No tube ever passes through this cell.
    (x, y) = (column + 2, row + 1)
    is_deep = surface_at(place, x, 2 * y) == :depths and surface_at(place, x, 2 * y + 1) == :depths
    if is_deep and noise(x, y) > 0.55 {
      put_speck(edit frame, place, x, y, "˙", :rgb(60, 130, 115))
    }
  }
}

fn put_speck(edit frame: Frame, place: Hollow, column: Int, row: Int, glyph: Str, color: Color) {
  frame.put(column, row, glyph, Style { color, background: backdrop(place, column, row) })
}

// The textures tell wood from bark on a terminal that has no colors.
pub fn paint(edit frame: Frame, place: Hollow) {
  for row in 0..height {
    for column in 0..width {
      (upper, lower) = (surface_at(place, column, 2 * row), surface_at(place, column, 2 * row + 1))
      (above, below) = (upper.color(column, 2 * row), lower.color(column, 2 * row + 1))
      if upper == lower {
        frame.put(column, row, upper.texture, Style { color: below, background: above })
      } else if Int(upper) > Int(lower) {
        frame.put(column, row, "▀", Style { color: above, background: below })
      } else {
        frame.put(column, row, "▄", Style { color: below, background: above })
      }
    }
  }

  decorate(edit frame, place)
}

test "every spot looks like what it is, whatever lies around it" (
  ground: [Ground; 9],
  x: grid.Column,
  y: grid.Row,
) {
  var place = Hollow.from_map("", "", 0, "HM")
  for at, kind in ground {
    if Spot.at(x + at % 3 - 1, y + at / 3 - 1) is some(spot) { place.ground[spot.index()] = kind }
  }

  (column, row) = cell_of(Spot { x, y })
  expect ground_at(place, column, 2 * row) == ground[4]
  expect ground_at(place, column, 2 * row + 1) == ground[4]
}
