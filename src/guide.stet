// The page that opens the game and explains it.
import extra/tui { Frame }
import ./bird { Bird, Species }
import ./game { taunt_suspicion }
import ./plumage
import ./scenery { badge, gold, muted, on_ink, pale }
import ./sky { thin_air }
import ./space { Spot }

table habit(species: Species) -> Str {
  :eagle  => "seeks rising air, climbs to its top, then goes home."
  :hawk   => "dives at you or a pigeon. It flees high from a crow."
  :crow   => "chases any hawk that it sees."
  :pigeon => "heads for grain, then back to its loft."
}

const story = """
  Whoever flies highest will rule the birds, and you have only a few wingbeats.
  Stow away on one bird after another, and save a flutter for the very top.
  """

const keys = """
  q w e   flap one cell, for one wingbeat       tab    see what a bird sees
  a   d   (the arrows and the number            u  r   undo, retry
  z x c   pad work too)                         n  p   next or previous sky
  space   rest, or fall if you're in the air    v      watch a way to win
  t       taunt, so that hawks can see you      b      watch your best win
  ? esc   help, quit (y confirms if unsaved)    m      list the skies
  enter   take over from v or b (a win with help from v earns no crown or star)
  Undo takes back a retry too. Each sky's flight and best are saved as you play.
  """

fn rules() -> Text {
  """
    Each move is one turn. The numbers 1 2 3 show where a bird will fly next.
    Flap onto a bird, or be where it arrives, and you're hidden on its back.
    Its suspicion ● grows by 1 a turn, or {taunt_suspicion} if you taunt. At full, you drop.
    Rest brings back a wingbeat ◆, but not in the thin air from height {thin_air} up.
    Win a sky for its crown, and win it in par turns or fewer for its star.
    """
}

fn put_lines(edit page: Frame, first_row: Int, text: Str) {
  for index, line in text.lines() { page.put(1, first_row + index, line, on_ink(pale)) }
}

pub fn draw(edit page: Frame) {
  page.put(18, 0, " ♛  T H E   W R E N   G O E S   H I G H E R ", badge(gold))
  put_lines(edit page, 1, story)
  for index, species in Species.all {
    color = plumage.color(species)
    page.put(3, 3 + index, plumage.glyphs(Bird(species, Spot { x: 0, y: 0 }), false), badge(color))
    page.append(" {plumage.title(species).pad_end(7)}", on_ink(color))
    page.append(habit(species), on_ink(pale))
  }

  page.put(3, 7, "^w^", badge(gold))
  page.append(" Wren   ", on_ink(gold))
  page.append("is you. In the open, a diving hawk can catch you.", on_ink(pale))
  put_lines(edit page, 9, rules())
  put_lines(edit page, 15, keys)
  page.put(29, 23, "Press any key to fly.", on_ink(muted))
}
