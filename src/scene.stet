// Draws a game: the ground, then the mold, and then what stands on them.
import extra/tui { Color, Frame, Style }
import ./flow
import ./game { Game }
import ./grid { Direction, Link, Spot }
import ./mold { Mold }
import ./terrain
import ./tube { Tube }

// Each look has its own shape as well as its own color. The thickest come last.
pub table Look | across: Str | down: Str | color: Color {
  bare         | " "         | " "       | :usual
  thread       | "┄"         | "┆"       | :rgb(140, 140, 60)
  thin         | "─"         | "│"       | :rgb(190, 185, 70)
  fading       | "╍"         | "╏"       | :rgb(255, 120, 70)
  bridge       | "━"         | "┃"       | :rgb(255, 226, 60)
}

pub const flake_color: Color = :rgb(255, 244, 214)
pub const moss_color: Color = :rgb(110, 230, 110)
pub const home_color: Color = :rgb(130, 210, 255)

pub const forecast_color: Color = :rgb(90, 220, 230)

pub const springtail_style = Style {
  color: :rgb(255, 255, 255),
  background: :rgb(120, 70, 200),
  bold: true,
}

// The columns from one bead of food to the next.
const pulse_length = 16

// The joints of a spot's tubes, at 1 for up plus 2 for down, 4 for left and 8 for right.
const light_joints = " ╵╷│╴╯╮┤╶╰╭├─┴┬┼".char_list()
const heavy_joints = " ╹╻┃╸┛┓┫╺┗┏┣━┻┳╋".char_list()

fn look_of(each: Tube) -> Look {
  claim (result == :fading) == each.is_fading()
  claim (result is :fading | :bridge) == each.is_bridge

  if each.is_fading() { return :fading }
  if each.is_bridge { return :bridge }
  if each.thickness >= 8 { :thin } else if each.thickness > 0 { :thread } else { :bare }
}

fn Look.along(self, link: Link) -> Str {
  // A heavy line is always a bridge, whichever way it runs, and a broken one is always fading.
  claim (result == "━" or result == "┃") == (self == :bridge)
  claim (result == "╍" or result == "╏") == (self == :fading)

  if link.is_vertical() { @down } else { @across }
}

// A bridge glows, so that it looks wider than a line.
pub fn Look.style(self, backdrop: Color) -> Style {
  match self {
    :bridge => Style { color: @color, background: :rgb(134, 108, 14), bold: true }
    :fading => Style { color: @color, background: :rgb(92, 34, 20), bold: true }
    :bare | :thread | :thin => Style { color: @color, background: backdrop }
  }
}

fn put_mold(edit frame: Frame, current: Game, column: Int, row: Int, glyph: Str, look: Look) {
  frame.put(column, row, glyph, look.style(terrain.backdrop(current.place.value, column, row)))
}

// The cells between a link's two spots.
fn cells_of(link: Link) -> List<(Int, Int)> {
  (column, row) = terrain.cell_of(link.from)
  if link.is_vertical() {
    [(column, row + 1)]
  } else {
    List.filled_by(3, at => (column + 1 + at, row))
  }
}

fn middle_of(link: Link) -> (Int, Int) {
  cells = cells_of(link)
  cells[cells.size / 2]
}

fn beside_middle_of(link: Link) -> List<(Int, Int)> {
  (column, row) = middle_of(link)
  [(column - 1, row), (column + 1, row)]
}

fn draw_tube(edit frame: Frame, current: Game, link: Link) {
  each = current.slime.tube(link)
  look = look_of(each)
  if look == :bare { return }

  glyph = look.along(link)
  for (column, row) in cells_of(link) { put_mold(edit frame, current, column, row, glyph, look) }

  // On wood she needs no bridge, so a countdown there would only be clutter.
  if look == :fading and not current.place.is_firm(link) {
    (column, row) = middle_of(link)
    put_mold(edit frame, current, column, row, "{each.turns_left()}", look)
  }
}

// Bright beads run along the tubes that carry food, so a tube that's starving lies still. They only
// change its color, and leave a fading bridge alone.
fn draw_pulse(edit frame: Frame, current: Game, beat: Size) {
  flows = flow.through(current.slime, current.place.value, current.flakes)
  for link in grid.links {
    look = look_of(current.slime.tube(link))
    if look is :bare | :fading or flows[link.index()] < mold.flake_flow / 4 { continue }

    for (column, row) in cells_of(link) {
      if (column + 2 * row - 2 * beat).floor_mod(pulse_length) >= 3 { continue }

      var style = look.style(terrain.backdrop(current.place.value, column, row))
      style.color = flake_color
      if look == :bridge { style.background = :rgb(176, 146, 30) }
      frame.put(column, row, look.along(link), style)
    }
  }
}

// What the forecast says of a link.
type Prospect = unmarked | gives_way | becomes_bridge | too_thin

fn prospect_of(now: Tube, later: Tube) -> Prospect {
  claim (result == :gives_way) == (now.is_bridge and not later.is_bridge)
  claim (result == :becomes_bridge) == (not now.is_bridge and later.is_bridge)
  claim if result == :too_thin { not now.is_bridge and not later.is_bridge }

  match (look_of(now), look_of(later)) {
    (:fading | :bridge, :fading | :bridge) => :unmarked
    (:fading | :bridge, _) => :gives_way
    (_, :fading | :bridge) => :becomes_bridge
    (:bare, :thin) => :too_thin
    else => :unmarked
  }
}

// Marks the bridges that will grow or give way, and the route of the thinner tubes to come. No mark
// goes on a spot, which other links share and where she or a flake could cover it.
fn draw_forecast(edit frame: Frame, current: Game, later: Tube, link: Link) {
  each = current.slime.tube(link)
  now = look_of(each)

  // An x goes beside a countdown, or beside the only cell that shows a bridge to be fading.
  keeps_middle = now == :fading and (link.is_vertical() or not current.place.is_firm(link))
  (cells, glyph) = match prospect_of(each, later) {
    :unmarked => return
    :gives_way if keeps_middle => (beside_middle_of(link), "x")
    :gives_way => (List.filled(1, middle_of(link)), "x")
    :becomes_bridge => (cells_of(link), if link.is_vertical() { "║" } else { "═" })
    :too_thin => (cells_of(link), if link.is_vertical() { ":" } else { "·" })
  }

  for (column, row) in cells {
    style = now.style(terrain.backdrop(current.place.value, column, row))
    frame.put(column, row, glyph, Style { ..style, color: forecast_color })
  }
}

// Where bridges meet thinner tubes, the joint shows only the ways that she can walk.
fn draw_joint(edit frame: Frame, current: Game, spot: Spot) {
  var tubes = 0, bridges = 0, thickest = Look.bare
  for direction in Direction.all {
    link = spot.link(direction) else continue
    look = look_of(current.slime.tube(link))
    if look != :bare { tubes += 1 << Int(direction) }
    if look is :fading | :bridge { bridges += 1 << Int(direction) }
    if Int(look) > Int(thickest) { thickest = look }
  }

  if thickest == :bare { return }
  (column, row) = terrain.cell_of(spot)
  joint = if bridges > 0 { heavy_joints[bridges] } else { light_joints[tubes] }
  put_mold(edit frame, current, column, row, "{joint}", thickest)
}

// A marker is three cells wide, so its sides still show when something stands in its middle.
fn put_marker(edit frame: Frame, current: Game, spot: Spot, glyphs: Str, color: Color) {
  (column, row) = terrain.cell_of(spot)
  background = terrain.backdrop(current.place.value, column, row)
  frame.put(column - glyphs.char_count() / 2, row, glyphs, Style { color, background, bold: true })
}

pub fn draw(current: Game, forecast: Mold? = none, beat: Size = 0) -> Frame {
  place = current.place.value
  var frame = Frame.new((terrain.width, terrain.height))
  terrain.paint(edit frame, place)
  for link in grid.links { draw_tube(edit frame, current, link) }
  for spot in grid.spots { draw_joint(edit frame, current, spot) }
  draw_pulse(edit frame, current, beat)
  if forecast is some(later) {
    for link in grid.links { draw_forecast(edit frame, current, later.tube(link), link) }
  }

  put_marker(edit frame, current, place.home, "[⌂]", home_color)
  put_marker(edit frame, current, place.moss, "♣♣♣", moss_color)
  for flake in current.flakes {
    is_on_landmark = flake == place.home or flake == place.moss
    put_marker(edit frame, current, flake, if is_on_landmark { "●" } else { "(●)" }, flake_color)
  }

  (column, row) = terrain.cell_of(current.position)
  frame.put(column, row, if current.stage() == :fallen { "×" } else { "Ж" }, springtail_style)
  frame
}
