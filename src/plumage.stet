// How the birds look, and the words for what they're doing.
import extra/tui { Color }
import ./bird { Bird, Species }

pub table color(species: Species) -> Color {
  :eagle  => :rgb(255, 255, 255)
  :pigeon => :rgb(176, 170, 232)
}

pub table title(species: Species) -> Str {
  :eagle  => "Eagle"
  :pigeon => "Pigeon"
}

pub table letter(species: Species) -> Str {
  :eagle  => "E"
  :pigeon => "p"
}

pub fn activity(bird: Bird) -> Text {
  has_arrived = bird.at == bird.aim.target
  match bird.aim.want {
    :watch => if has_arrived { "keeps watch" } else { "heads home" }
    :glide => "seeks rising air"
    :climb => if has_arrived { "tops its climb" } else { "climbs to {bird.aim.target.y}" }
    :roost | :descend => if has_arrived { "rests" } else { "heads home" }
    :grain => if has_arrived { "eats" } else { "heads for grain" }
  }
}

// A bird's wings are up in one cell and down in the next, so they beat as it flies.
pub fn glyphs(bird: Bird, is_perched: Bool) -> Text {
  body = letter(bird.species)
  if is_perched { return "({body})" }
  if (bird.at.x + bird.at.y / 2) % 2 == 0 { "\\{body}/" } else { "/{body}\\" }
}
