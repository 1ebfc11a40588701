// Draws a game: the scenery, and then whatever flies in front of it.
import extra/tui { Frame, Style }
import ./bird { Bird, Species }
import ./forecast
import ./game { Game }
import ./plumage
import ./scenery { backdrop, badge, gold, muted, on_ink, rising_air, warm }
import ./sight { can_see }
import ./sky { thin_air }
import ./space { Spot }

const cell_width = 3
const ruler_width = 3
pub const width = ruler_width + cell_width * space.columns

// How many turns are marked for every bird, and for her carrier or the bird that's watched.
const short_forecast = 3
const long_forecast = 9

fn left_edge(spot: Spot) -> Int { ruler_width + cell_width * spot.x }

// A frame, and the height that its first row shows.
type Camera { frame: Frame, top: Int }

fn Camera.put(edit self, spot: Spot, glyphs: Str, style: Style) {
  @frame.put(left_edge(spot), @top - spot.y, glyphs, style)
}

fn Camera.put_in_middle(edit self, spot: Spot, glyph: Str, style: Style) {
  @frame.put(left_edge(spot) + 1, @top - spot.y, glyph, style)
}

// Keeps the wren a little below the middle, since what matters is mostly above her.
fn top_height(game: Game, rows: Size) -> Int {
  (game.wren.at.y + rows * 3 / 5).clamp(
    rows - 1,
    max(min(game.sky.summit + 2, space.rows), rows) - 1,
  )
}

pub fn draw(game: Game, watched: Size?, rows: Size, beat: Size) -> Frame {
  var camera = Camera { frame: Frame.new((width, rows)), top: top_height(game, rows) }
  marks = forecast_marks(game, watched)
  for y in 0..space.rows {
    draw_ruler(edit camera, y, is_wrens: y == game.wren.at.y)
    for x in 0..space.columns {
      spot = Spot { x, y }
      var sprite = backdrop(game.sky, spot)
      if watched is some(index) and can_see(game.sky, game.birds[index], spot) { sprite.light_up() }
      camera.put(spot, sprite.glyphs, sprite.style)
      background = sprite.style.background
      if marks.get(spot) is some(mark) {
        style = Style { color: plumage.color(mark.species), background, bold: true }
        camera.put_in_middle(spot, "{mark.turns}", style)
      } else if rising_air(game.sky, spot, beat) is some(glyph) {
        camera.put_in_middle(spot, glyph, Style { color: warm, background })
      }
    }
  }

  // The arrows go first, so that they can't hide a bird that's really there.
  for bird in game.birds { draw_arrow(edit camera, bird) }
  for bird in game.birds { draw_bird(edit camera, game, bird) }
  if game.ending != :caught { draw_wren(edit camera, game) }
  camera.frame
}

fn draw_ruler(edit camera: Camera, y: Int, is_wrens: Bool) {
  label = "{y}".pad_start(2) + if y < thin_air { "│" } else { "┊" }
  camera.frame.put(0, camera.top - y, label, on_ink(if is_wrens { gold } else { muted }))
}

// Says that a bird will reach a cell in this many turns.
data Mark { turns: Int, species: Species }

// Where two birds will cross, the one that comes first is marked.
fn forecast_marks(game: Game, watched: Size?) -> Map<Spot, Mark> {
  // Every mark is true.
  claim every spot, mark in result {
    1 <= mark.turns <= 9 and any bird in forecast.turns_ahead(game, 9)[mark.turns - 1].birds {
      bird.at == spot and bird.species == mark.species
    }
  }

  // Every bird's next 3 turns are marked, and 9 of her carrier's and the watched bird's, unless an
  // arrival that's no later has the cell.
  claim every turn, future in forecast.turns_ahead(game, 9) {
    every index, bird in future.birds {
      if turn < 3 or watched == index or game.wren.place == :aboard(index) {
        result.get(bird.at) is some(mark) and mark.turns <= turn + 1
      }
    }
  }

  var marks = Map<Spot, Mark>()
  for turn, future in forecast.turns_ahead(game, long_forecast) {
    for index, bird in future.birds {
      if turn < short_forecast or watched == index or game.wren.carrier() == index {
        _ = marks.get_or_insert(bird.at, Mark { turns: turn + 1, species: bird.species })
      }
    }
  }

  marks
}

// A bird that's out of the frame is an arrow at its edge.
fn draw_arrow(edit camera: Camera, bird: Bird) {
  color = plumage.color(bird.species)
  row = camera.top - bird.at.y
  letter = plumage.letter(bird.species)
  if row < 0 {
    camera.frame.put(left_edge(bird.at), 0, "▴{letter}▴", on_ink(color))
  } else if row >= camera.frame.rows {
    camera.frame.put(left_edge(bird.at), camera.frame.rows - 1, "▾{letter}▾", on_ink(color))
  }
}

fn draw_bird(edit camera: Camera, game: Game, bird: Bird) {
  glyphs = plumage.glyphs(bird, game.sky.is_perch(bird.at))
  camera.put(bird.at, glyphs, badge(plumage.color(bird.species)))
}

fn draw_wren(edit camera: Camera, game: Game) {
  glyphs = match game.wren.place {
    :perched => "(w)"
    :airborne if game.ending == :crowned => "\\♛/"
    :airborne => "^w^"
    :aboard(index) => "«{plumage.letter(game.birds[index].species)}»"
  }

  camera.put(game.wren.at, glyphs, badge(gold))
}
