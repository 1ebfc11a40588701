// Draws a game: the scenery, and then whatever flies in front of it.
import extra/tui { Frame, Style }
import ./game { Game }
import ./plumage
import ./scenery { backdrop, gold, ink, muted }
import ./sky { thin_air }
import ./space { Spot }

const cell_width = 3
const ruler_width = 3
pub const width = ruler_width + cell_width * space.columns

// A frame, and the height that its first row shows.
type Camera { frame: Frame, top: Int }

fn Camera.put(edit self, spot: Spot, glyphs: Str, style: Style) {
  @frame.put(ruler_width + cell_width * spot.x, @top - spot.y, glyphs, style)
}

// Keeps the wren a little below the middle, since what matters is mostly above her.
fn top_height(game: Game, rows: Size) -> Int {
  (game.wren.at.y + rows * 3 / 5).clamp(
    rows - 1,
    max(min(game.sky.summit + 2, space.rows), rows) - 1,
  )
}

pub fn draw(game: Game, rows: Size, beat: Size) -> Frame {
  var camera = Camera { frame: Frame.new((width, rows)), top: top_height(game, rows) }
  draw_scenery(edit camera, game, beat)
  draw_birds(edit camera, game)
  draw_wren(edit camera, game)
  camera.frame
}

fn draw_scenery(edit camera: Camera, game: Game, beat: Size) {
  for y in 0..space.rows {
    color = if y == game.wren.at.y { gold } else { muted }
    ruler = "{y}".pad_start(2) + if y < thin_air { "│" } else { "┊" }
    camera.frame.put(0, camera.top - y, ruler, Style { color, background: ink })
    for x in 0..space.columns {
      sprite = backdrop(game.sky, Spot { x, y }, beat)
      camera.put(Spot { x, y }, sprite.glyphs, sprite.style)
    }
  }
}

fn draw_birds(edit camera: Camera, game: Game) {
  for bird in game.birds {
    style = Style { color: ink, background: plumage.color(bird.species), bold: true }
    camera.put(bird.at, plumage.glyphs(bird, game.sky.is_perch(bird.at)), style)
  }
}

fn draw_wren(edit camera: Camera, game: Game) {
  glyphs = match game.wren.place {
    :perched => "(w)"
    :airborne => "^w^"
    :aboard(index) => "«{plumage.letter(game.birds[index].species)}»"
  }

  camera.put(game.wren.at, glyphs, Style { color: ink, background: gold, bold: true })
}
