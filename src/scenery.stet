// How the sky and the land look. Each cell is three characters wide.
import extra/tui { Color, Frame, Style }
import ./sky { Sky, Tile, thin_air }
import ./space { Height, Spot }

pub const gold = Color.rgb(255, 205, 80)
pub const alarm = Color.rgb(255, 110, 100)
pub const warm = Color.rgb(226, 170, 120)
pub const ink = Color.rgb(14, 16, 30)
pub const pale = Color.rgb(225, 230, 240)
pub const muted = Color.rgb(140, 152, 180)

// These are gray, since a terminal with 16 colors shows anything bluish as the sky's own blue.
const haze = Color.rgb(184, 188, 196)
const cloud_fill = Color.rgb(122, 126, 138)

pub fn on_ink(color: Color) -> Style { Style { color, background: ink } }

pub fn badge(color: Color) -> Style { Style { color: ink, background: color, bold: true } }

pub fn dark_frame(size: (Int, Int)) -> Frame {
  var frame = Frame.new(size)
  for row in 0..frame.rows { frame.put(0, row, " ".repeat(frame.columns), on_ink(pale)) }
  frame
}

pub data Sprite { glyphs: Text, style: Style }

// Shows that a cell is in a bird's sight. The dot is for a terminal that has few colors or none.
pub fn Sprite.light_up(edit self) {
  if @style.background is :rgb(red, green, blue) {
    @style.background = :rgb(lighter(red), lighter(green), lighter(blue))
  }

  if @glyphs.starts_with("  ") { (@glyphs, @style.color) = (" · ", haze) }
}

fn lighter(level: u8) -> u8 { level + (255 - level) / 7 }

fn sprite(glyphs: Str, color: Color, background: Color) -> Sprite {
  Sprite { glyphs, style: Style { color, background } }
}

// The blue deepens with height, with a step where the air turns thin.
fn air_color(y: Height) -> Color {
  if y < thin_air {
    return :rgb(u8(62 - 3 * y), u8(112 - 3 * y), u8(158 - 2 * y))
  }

  :rgb(u8(32 - y), u8(82 - 5 * y / 2), u8(144 - 4 * y))
}

// A fixed, scattered number for each cell, so that textures don't look ruled.
fn speckle(spot: Spot) -> Int {
  (spot.x * spot.x * 7 + spot.y * spot.y * 13 + spot.x * spot.y * 5) % 23
}

fn open_air(spot: Spot) -> Sprite {
  background = air_color(spot.y)
  if spot.y == 0 {
    return sprite(["_,_", "___", "_.,"][speckle(spot) % 3], :rgb(150, 205, 110), :rgb(48, 92, 52))
  }

  is_star = spot.y > 18 and speckle(spot) < 2
  sprite(if is_star { "  ˙" } else { "   " }, muted, background)
}

fn has_tile(sky: Sky, spot: Spot?, tile: Tile) -> Bool { spot is some(at) and sky.tile(at) == tile }

// Draws a solid tile, and rounds off an upper corner that's in the open.
fn mass(sky: Sky, spot: Spot, textures: [Str], color: Color, fill: Color) -> Sprite {
  if has_tile(sky, spot.step(:up), :air) {
    if has_tile(sky, spot.step(:left), :air) { return sprite("▂▄▆", fill, air_color(spot.y)) }
    if has_tile(sky, spot.step(:right), :air) { return sprite("▆▄▂", fill, air_color(spot.y)) }
  }

  sprite(textures[speckle(spot) % textures.size], color, fill)
}

// Rising air reaches from its top to the ground, in front of the scenery. This is the middle of the
// cell, if it has any. `beat` counts the frames of the animation.
pub fn rising_air(sky: Sky, spot: Spot, beat: Size) -> Str? {
  if sky.thermals.has(spot) { return "┬" }
  if not sky.thermals.any(top => top.x == spot.x and top.y > spot.y) { return none }
  ["↑", "┊", "┊"][(spot.y + 2 * (beat % 3)) % 3]
}

pub fn backdrop(sky: Sky, spot: Spot) -> Sprite {
  air = air_color(spot.y)
  wood = Color.rgb(226, 186, 130)
  foliage = Color.rgb(34, 88, 56)
  match sky.tile(spot) {
    :air if sky.thermals.has(spot) => sprite("╭ ╮", warm, air)
    :air if spot.y == sky.summit + 1 =>
      sprite(if spot.x % 3 == 0 { " ♛ " } else { "╌╌╌" }, gold, air)
    :air => open_air(spot)
    :ledge => sprite("▂▂▂", wood, air)
    :grain => sprite("∴∵∴", :rgb(255, 226, 110), open_air(spot).style.background)
    :loft => sprite("▛▀▜", wood, :rgb(60, 36, 36))
    :cloud => mass(sky, spot, ["~  ", " ~~", "~ ~"], haze, cloud_fill)
    :branch => sprite("▂▂▂", wood, foliage)
    :leaves => mass(sky, spot, ["\" ,", " ; ", ", \""], :rgb(70, 136, 78), foliage)
    :trunk => sprite("▐█▌", :rgb(96, 68, 48), open_air(spot).style.background)
    :wall =>
      sprite(if spot.y % 2 == 0 { "─┴─" } else { "┴──" }, :rgb(96, 50, 46), :rgb(122, 64, 56))
    :rock => mass(sky, spot, ["   ", " . ", "   ", "'  "], :rgb(92, 96, 116), :rgb(66, 70, 90))
  }
}
