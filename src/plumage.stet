// How the birds look, and the words for what they're doing.
import extra/tui { Color }
import ./bird { Bird, Species }

pub table color(species: Species) -> Color { :pigeon => :rgb(226, 214, 255) }

pub table title(species: Species) -> Str { :pigeon => "Pigeon" }

pub table letter(species: Species) -> Str { :pigeon => "p" }

pub fn activity(bird: Bird) -> Str {
  has_arrived = bird.at == bird.aim.target
  match bird.aim.want {
    :watch => if has_arrived { "keeps watch" } else { "heads home" }
    :roost => if has_arrived { "rests" } else { "heads home" }
    :grain => if has_arrived { "eats" } else { "heads for grain" }
  }
}

// A bird's wings are up in one cell and down in the next, so they beat as it flies.
pub fn glyphs(bird: Bird, is_perched: Bool) -> Text {
  body = letter(bird.species)
  if is_perched { return "({body})" }
  if (bird.at.x + bird.at.y / 2) % 2 == 0 { "\\{body}/" } else { "/{body}\\" }
}
