// How pars, bests, crowns and stars are shown.
import extra/tui { Frame }
import ./app { App, LevelIndex }
import ./levels
import ./picture
import ./scenery { badge, gold, muted, on_ink }
import ./score { Score }

// A sky's crown and its star, in two columns.
pub fn marks(app: App, index: LevelIndex) -> Str {
  if app.has_star(index) { "♛★" } else if app.best_score(index) is not none { "♛ " } else { "· " }
}

// Draws the par and the best beside the sky, in the two rows above `bottom`.
pub fn draw_par(edit page: Frame, app: App, bottom: Int) {
  page.put(picture.width + 1, bottom - 2, "Par {app.level().par}", on_ink(muted))
  best = app.best_score(app.level_index) else return
  page.put(picture.width + 1, bottom - 1, "Best {best.turns}", on_ink(muted))
  if app.has_star(app.level_index) { page.append(" ★", on_ink(gold)) }
}

pub fn draw_crowning(edit page: Frame, app: App) {
  flight = app.logbook().flight
  verdict = if flight.is_assisted {
    "A win with help sets no best."
  } else if app.crowns() == levels.all.size {
    "Every sky is hers."
  } else {
    "The birds have their ruler."
  }

  lines: List<Text> = [
    "",
    "THE WREN GOES HIGHER",
    verdict,
    "Height {app.game.wren.at.y}, in {Score(flight.moves)}",
    "Par {app.level().par}",
    match app.best_score(app.level_index) {
      some(best) => if app.is_new_best { "New best" } else { "Best {best}" }
      none => "No best yet"
    },
    "",
    List.filled_by(levels.all.size, index => marks(app, index)).join("  "),
    "",
  ]

  // She wins near the top of the sky, so the banner keeps to the lower part.
  top = page.rows - 16
  var width = 35
  for line in lines { width = max(width, line.char_count() + 2) }
  for index, line in lines {
    centered = (" ".repeat((width - line.char_count()) / 2) + line).pad_end(width)
    page.put((picture.width - width) / 2 + 2, top + index, centered, badge(gold))
  }
}
