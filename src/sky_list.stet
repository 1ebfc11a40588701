// The page that lists the skies, with how the player stands in each.
import extra/tui { Frame }
import ./app { App, LevelIndex, SkyList }
import ./honors
import ./levels
import ./scenery { badge, gold, muted, on_ink, pale }

const first_row = 5

pub fn draw(edit page: Frame, app: App, list: SkyList) {
  page.put(30, 0, " T H E   S K I E S ", badge(gold))
  for index in 0..levels.all.size {
    (pointer, color) = if index == list.chosen { ("▸", gold) } else { (" ", pale) }
    page.put(1, first_row + 2 * index, "{pointer} {standing(app, index)}", on_ink(color))
    if list.endings[index] is some(ending) { page.append(", {ending.name}", on_ink(color)) }
  }

  totals = "{app.crowns().with_noun("crown")} and {app.stars().with_noun("star")}"
  page.put(3, first_row + 2 * levels.all.size + 1, totals, on_ink(gold))
  page.put(1, page.rows - 1, "up down (or w x) choose  enter fly  esc or m go back", on_ink(muted))
}

fn standing(app: App, index: LevelIndex) -> Text {
  level = levels.all[index]
  best = if app.best_score(index) is some(score) { "{score}" } else { "" }
  "{index + 1}. {level.name.pad_end(14)} {honors.marks(app, index)}  {best.pad_end(20)} "
    + "Par {level.par}   Turn {app.turn_in(index)}"
}
