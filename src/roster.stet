// The list beside the sky, with what each bird will do next and how suspicious it is.
import extra/tui { Frame, Style }
import ./forecast
import ./game { Game }
import ./plumage
import ./scenery { badge, dark_frame, gold, muted, on_ink, pale }
import ./suspicion { Suspicion }

const rows_per_bird = 3

pub fn draw(game: Game, watched: Size?, size: (Int, Int)) -> Frame {
  var frame = dark_frame(size)
  next = forecast.after(game, :rest)
  for index, bird in game.birds {
    row = index * rows_per_bird
    color = plumage.color(bird.species)
    frame.put(1, row, plumage.glyphs(bird, true), badge(color))

    frame.append(" {plumage.title(bird.species)} ↑{bird.at.y}", on_ink(color))
    if watched == index { frame.put(0, row, "▸", on_ink(color)) }
    is_carrier = game.wren.carrier() == index
    wren = if is_carrier { none } else { next.wren.at }
    frame.put(1, row + 1, plumage.activity(bird, next.birds[index].aim, wren), on_ink(pale))
    draw_suspicion(edit frame, row + 2, game.suspicions[index], is_carrier)
  }

  frame
}

fn draw_suspicion(edit frame: Frame, row: Int, suspicion: Suspicion, is_carrier: Bool) {
  color = if suspicion.is_wary { scenery.alarm } else if is_carrier { gold } else { muted }
  pips = "●".repeat(suspicion.count) + "·".repeat(suspicion.limit - suspicion.count)
  frame.put(1, row, "{pips} {suspicion.count}/{suspicion.limit}", on_ink(color))
  if suspicion.is_wary { frame.put(frame.columns - 4, row - 2, "wary", on_ink(color)) }
}
