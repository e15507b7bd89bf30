// Draws a game: the ground, then the mold, and then what stands on them.
import extra/tui { Color, Frame, Style }
import ./game { Game }
import ./grid { Direction, Link, Spot }
import ./terrain
import ./tube { Tube }

// Each look has its own shape as well as its own color. The thickest come last.
pub table Look | across: Str | down: Str | color: Color {
  bare         | " "         | " "       | :usual
  thread       | "┄"         | "┆"       | :rgb(140, 140, 60)
  thin         | "─"         | "│"       | :rgb(190, 185, 70)
  fading       | "╍"         | "╏"       | :rgb(255, 120, 70)
  bridge       | "━"         | "┃"       | :rgb(255, 226, 60)
}

pub const flake_color: Color = :rgb(255, 244, 214)
pub const moss_color: Color = :rgb(110, 230, 110)
pub const home_color: Color = :rgb(130, 210, 255)

pub const springtail_style = Style {
  color: :rgb(255, 255, 255),
  background: :rgb(120, 70, 200),
  bold: true,
}

// The joints of a spot's tubes, at 1 for up plus 2 for down, 4 for left and 8 for right.
const light_joints = " ╵╷│╴╯╮┤╶╰╭├─┴┬┼".char_list()
const heavy_joints = " ╹╻┃╸┛┓┫╺┗┏┣━┻┳╋".char_list()

fn look_of(each: Tube) -> Look {
  claim (result == :fading) == each.is_fading()
  claim (result is :fading | :bridge) == each.is_bridge

  if each.is_fading() { return :fading }
  if each.is_bridge { return :bridge }
  if each.thickness >= 8 { :thin } else if each.thickness > 0 { :thread } else { :bare }
}

// A bridge glows, so that it looks wider than a line.
pub fn Look.style(self, backdrop: Color) -> Style {
  match self {
    :bridge => Style { color: @color, background: :rgb(134, 108, 14), bold: true }
    :fading => Style { color: @color, background: :rgb(92, 34, 20), bold: true }
    :bare | :thread | :thin => Style { color: @color, background: backdrop }
  }
}

fn put_mold(edit frame: Frame, current: Game, column: Int, row: Int, glyph: Str, look: Look) {
  frame.put(column, row, glyph, look.style(terrain.backdrop(current.place.value, column, row)))
}

fn draw_tube(edit frame: Frame, current: Game, link: Link) {
  each = current.slime.tube(link)
  look = look_of(each)
  if look == :bare { return }

  (column, row) = terrain.cell_of(link.from)
  if link.is_vertical() {
    put_mold(edit frame, current, column, row + 1, look.down, look)
  } else {
    for step in 1..=3 {
      put_mold(edit frame, current, column + step, row, look.across, look)
    }
  }

  // On wood she needs no bridge, so a countdown there would only be clutter.
  if look == :fading and not current.place.is_firm(link) {
    (x, y) = if link.is_vertical() { (column, row + 1) } else { (column + 2, row) }
    put_mold(edit frame, current, x, y, "{each.turns_left()}", look)
  }
}

// Where bridges meet thinner tubes, the joint shows only the ways that she can walk.
fn draw_joint(edit frame: Frame, current: Game, spot: Spot) {
  var tubes = 0, bridges = 0, thickest = Look.bare
  for direction in Direction.all {
    link = spot.link(direction) else continue
    look = look_of(current.slime.tube(link))
    if look != :bare { tubes += 1 << Int(direction) }
    if look is :fading | :bridge { bridges += 1 << Int(direction) }
    if Int(look) > Int(thickest) { thickest = look }
  }

  if thickest == :bare { return }
  (column, row) = terrain.cell_of(spot)
  joint = if bridges > 0 { heavy_joints[bridges] } else { light_joints[tubes] }
  put_mold(edit frame, current, column, row, "{joint}", thickest)
}

// A marker is three cells wide, so its sides still show when something stands in its middle.
fn put_marker(edit frame: Frame, current: Game, spot: Spot, glyphs: Str, color: Color) {
  (column, row) = terrain.cell_of(spot)
  background = terrain.backdrop(current.place.value, column, row)
  frame.put(column - glyphs.char_count() / 2, row, glyphs, Style { color, background, bold: true })
}

pub fn draw(current: Game) -> Frame {
  place = current.place.value
  var frame = Frame.new((terrain.width, terrain.height))
  terrain.paint(edit frame, place)
  for link in grid.links { draw_tube(edit frame, current, link) }
  for spot in grid.spots { draw_joint(edit frame, current, spot) }

  put_marker(edit frame, current, place.home, "[⌂]", home_color)
  put_marker(edit frame, current, place.moss, "♣♣♣", moss_color)
  for flake in current.flakes {
    is_on_landmark = flake == place.home or flake == place.moss
    put_marker(edit frame, current, flake, if is_on_landmark { "●" } else { "(●)" }, flake_color)
  }

  (column, row) = terrain.cell_of(current.position)
  frame.put(column, row, if current.stage() == :fallen { "×" } else { "Ж" }, springtail_style)
  frame
}
