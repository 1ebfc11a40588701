// How the birds look, and the words for what they're doing.
import extra/tui { Color }
import ./bird { Aim, Bird, Species }
import ./space { Spot }

pub table color(species: Species) -> Color {
  :eagle  => :rgb(255, 255, 255)
  :hawk   => :rgb(240, 128, 84)
  :crow   => :rgb(110, 214, 190)
  :pigeon => :rgb(176, 170, 232)
}

pub table title(species: Species) -> Str {
  :eagle  => "Eagle"
  :hawk   => "Hawk"
  :crow   => "Crow"
  :pigeon => "Pigeon"
}

pub table letter(species: Species) -> Str {
  :eagle  => "E"
  :hawk   => "H"
  :crow   => "c"
  :pigeon => "p"
}

// `wren` is where she'll be, or none if she's on this bird.
pub fn activity(bird: Bird, aim: Aim, wren: Spot?) -> Text {
  has_arrived = bird.at == aim.target
  match aim.want {
    :watch => if has_arrived { "keeps watch" } else { "heads home" }
    :stoop => if has_arrived or wren != aim.target { "looks for you" } else { "dives at you!" }
    :hunt => "hunts a pigeon"
    :shelter => if has_arrived { "hides from a hawk" } else { "flees a hawk" }
    :mob => "chases a hawk"
    :escape => if has_arrived { "hovers" } else { "flees a crow" }
    :glide => "seeks rising air"
    :climb => "climbs to {aim.target.y}"
    :roost | :descend => if has_arrived { "rests" } else { "heads home" }
    :grain => if has_arrived { "eats" } else { "heads for grain" }
  }
}

// A bird's wings are up in one cell and down in the next, so they beat as it flies.
pub fn glyphs(bird: Bird, is_perched: Bool) -> Text {
  body = letter(bird.species)
  if is_perched { return "({body})" }
  if (bird.at.x + bird.at.y / 2) % 2 == 0 { "\\{body}/" } else { "/{body}\\" }
}
