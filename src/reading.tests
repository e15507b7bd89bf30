// Reads a drawn scene as a player would, and compares it with the game. The glyphs, thicknesses and
// positions are written out again here, so that a slip in scene.stet can't change both sides.
import extra/tui { Run, Style }
import ./game { Game }
import ./grid { Direction, Link, Spot }
import ./mold { Mold }
import ./tube { Tube }

// What the ground looks like where no tube lies on it.
const ground_glyphs = " ░▓▀▄"

// The joints that have an arm in this direction.
pub table heavy_arms(direction: Direction) -> Str {
  :up    => "╹┃┛┗┫┣┻╋"
  :down  => "╻┃┓┏┫┣┳╋"
  :left  => "╸━┛┓┫┻┳╋"
  :right => "╺━┗┏┣┻┳╋"
}

pub table light_arms(direction: Direction) -> Str {
  :up    => "╵│╯╰┤├┴┼"
  :down  => "╷│╮╭┤├┬┼"
  :left  => "╴─╯╮┤┴┬┼"
  :right => "╶─╰╭├┴┬┼"
}

// The glyphs that may be drawn along this link, in its middle or else to either side of that.
fn link_glyphs(current: Game, later: Mold, link: Link, is_middle: Bool) -> Text {
  (each, is_down) = (current.slime.tube(link), link.from.x == link.to.x)
  is_on_wood = current.place.at(link.from) == :wood and current.place.at(link.to) == :wood
  (will_bear, will_show) = (later.tube(link).is_bridge, later.tube(link).thickness >= 8)
  match (each.is_bridge, each.thickness) {
    (true, 18..=24) if is_middle and not will_bear => "x"
    (true, 14..=17) if not will_bear and not is_down and is_middle == is_on_wood => "x"
    (false, _) if will_bear => if is_down { "║" } else { "═" }
    (false, 0) if will_show => if is_down { ":" } else { "·" }
    (true, 18..=24) => if is_down { "┃" } else { "━" }
    (true, _) if is_middle and not is_on_wood => "{each.thickness - 13}"
    (true, _) => if is_down { "╏" } else { "╍" }
    (false, 0) => ground_glyphs
    (false, 1..=7) => if is_down { "┆" } else { "┄" }
    (false, _) => if is_down { "│" } else { "─" }
  }
}

// A joint's arms are its bridges, or its thin tubes if it has no bridge.
fn is_right_joint(current: Game, spot: Spot, glyph: Str) -> Bool {
  tubes = Direction.all.map(way => if spot.link(way) is some(link) {
    current.slime.tube(link)
  } else {
    Tube.new()
  })

  has_bridge = tubes.any(each => each.is_bridge)
  Direction.all.all(way => {
    each = tubes[Int(way)]
    heavy_arms(way).contains(glyph) == each.is_bridge
      and light_arms(way).contains(glyph) == (each.thickness > 0 and not has_bridge)
  })
}

fn is_right_spot(current: Game, spot: Spot, glyph: Str) -> Bool {
  if spot == current.position {
    return glyph == if current.stage() == :fallen { "×" } else { "Ж" }
  }

  if current.flakes.has(spot) { return glyph == "●" }
  if spot == current.place.moss { return glyph == "♣" }
  if spot == current.place.home { return glyph == "⌂" }

  links = Direction.all.filter_map(way => spot.link(way))
  if links.any(link => current.slime.tube(link).thickness > 0) {
    return is_right_joint(current, spot, glyph)
  }

  match current.place.at(spot) {
    :wood => glyph == "·"
    :bark => glyph == "▓"
    :chasm => " ▀▄".contains(glyph)
  }
}

// The two sides of the marker at this spot, if it has one.
fn marker_sides(current: Game, spot: Spot) -> (Str, Str)? {
  if spot == current.place.moss { return ("♣", "♣") }
  if spot == current.place.home { return ("[", "]") }
  if current.flakes.has(spot) { ("(", ")") } else { none }
}

// Lists the spots and links that these rows of a scene show wrongly.
pub fn misdrawn(rows: [Str], current: Game, forecast: Mold? = none) -> List<Text> {
  // A forecast in which nothing changes has no marks.
  later = forecast else current.slime
  cells = rows.map(row => row.pad_end(80).char_list().map(glyph => "{glyph}"))
  var faults = List<Text>()
  for spot in grid.spots {
    glyph = cells[2 * spot.y + 1][4 * spot.x + 4]
    if not is_right_spot(current, spot, glyph) { faults.push("{glyph} at {spot}") }
  }

  for link in grid.links {
    (row, middle) = (cells[1 + link.from.y + link.to.y], 4 + 2 * (link.from.x + link.to.x))
    var wanted: List<(Int, Text)> = [(middle, link_glyphs(current, later, link, is_middle: true))]
    if link.from.y == link.to.y {
      side = link_glyphs(current, later, link, is_middle: false)
      wanted.push((middle - 1, marker_sides(current, link.from).map(sides => sides.1) else side))
      wanted.push((middle + 1, marker_sides(current, link.to).map(sides => sides.0) else side))
    } else {
      is_crossed = current.slime.tube(link).is_fading() and not later.tube(link).is_bridge
      side: Text = if is_crossed { "x" } else { ground_glyphs }
      wanted.extend([(middle - 1, side), (middle + 1, side)])
    }

    for (column, glyphs) in wanted {
      if not glyphs.contains(row[column]) { faults.push("{row[column]} for {glyphs} on {link}") }
    }
  }

  faults
}

// The links that a player would take to be marked with an x. That's within a column of a link's
// middle, where it's nearer to that link than to any other, and an x anywhere else fails the test.
pub fn crossed_out(rows: [Str]) -> Set<Link> {
  var marked = Set<Link>()
  for row, line in rows {
    for column, glyph in line.char_list() {
      if glyph != 'x' { continue }

      owners = grid.links.filter(
        link => row == 1 + link.from.y + link.to.y
          and (column - 4 - 2 * (link.from.x + link.to.x)).abs() <= 1
      )
      expect owners.size == 1
      marked.add(owners[0])
    }
  }

  marked
}

// The glyph and the style of each cell in a row of the screen.
pub fn cells_of(row: [Run]) -> List<(Char, Style)> {
  row.flat_map(run => run.text.char_list().map(glyph => (glyph, run.style)))
}

// Whether a cell is one of the help's samples of tubes and markers, at 80 by 24.
pub fn is_help_sample(column: Int, row: Int) -> Bool { 6 <= column <= 8 and 6 <= row <= 12 }
