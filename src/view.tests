// The screen as a whole, the lines under the sky, and the guide. src/drawing.tests reads the sky.
import ./game { Game }
import ./headless { NoStalls, Sitting, screen_after, shows_all }
import ./key_timing { KeyTiming }
import ./levels
import ./route

with KeyTiming = NoStalls {}

const needs_a_bird = "No wingbeats, and no rest up here. You need a bird, or u to undo."

test "the screen shows the wren and her wingbeats" {
  expect screen_after("").contains("(w)") and screen_after("").contains("◆◆◆")
  expect screen_after("w").contains("^w^") and screen_after("w").contains("◆◆◇")
}

test "the pigeon leaves its loft when time passes" {
  expect screen_after("").count("(p)") == 2 and screen_after(" ").count("(p)") == 1
}

test "a carrier's suspicion is shown" {
  screen = screen_after("d" + " ".repeat(8))
  expect screen.contains("«p»") and screen.contains("Pigeon") and screen.contains("3/12")
}

test "a bird above the screen is an arrow at its edge" {
  expect screen_after("n" + " ".repeat(10)).contains("▴E▴")
}

test "a small window asks for more room" {
  expect screen_after("", each((79, 24), (80, 23))).contains("Enlarge")
}

test "any keys, in a window of any size, leave her wingbeats on show" (
  choices: List<u8>,
  extra: (u8, u8),
) {
  alphabet = "qweadzxcssssttunpr\t"
  var keys = ""
  for choice in choices.first_items(30) { keys.push(alphabet[choice % alphabet.size]) }
  expect screen_after(keys, (80 + extra.0 % 40, 24 + extra.1 % 20)).contains("Wingbeats")
}

test "the line of keys names m, and all of it fits" {
  expect screen_after("").lines()[23] == " {key_help}" and key_help.contains(" m list ")
}

test "each sky's tip fits the screen, and winning them all says so" {
  var keys = ""
  for index, level in levels.all {
    expect screen_after(keys).contains(level.tip)
    keys.add(level.route.replace(" ", ""))
    expect screen_after(keys).contains("Every sky is hers.") == (index == levels.all.size - 1)
    keys.add("n")
  }
}

test "the first win in README.md plays as it's shown" {
  var sitting = Sitting()
  expect shows_all(sitting.send("").text(), ["The Barnyard", "(w)", "◆◆◆", "♛ at 18"])
  for (keys, turn, line) in [
    ("d", 1, "Hidden on a perch."),
    ("sssss", 6, "Hidden on a perch.  [space] pigeon"),
    ("s", 7, "Hidden on the pigeon."),
    ("sssssssss", 16, "The pigeon will notice you in 2 turns."),
    ("d", 17, "Hidden on a perch.  [a] pigeon"),
    ("ssssss", 23, "Hidden on a perch."),
    ("w", 24, "In the open. Flap, or fall.  [w] eagle"),
    ("w", 25, "Hidden on the eagle."),
    ("ssssssss", 33, "Nobody flies higher than this. Flutter now! [w]"),
    ("w", 34, "The wren goes higher! Press n for the next sky."),
  ] {
    shown = sitting.send(keys).text()
    expect shown.contains("Turn {turn}\n") and shown.lines()[21].trim() == line
  }

  banner = ["THE WREN GOES HIGHER", "Height 18, in 34 turns, 5 flaps"]
  expect shows_all(sitting.send("").text(), banner)
}

test "the offer of a taunt isn't cut off when she's on a high ledge with an eagle on its way" {
  screen = screen_after("p" + "sssssssssqqwessssssqqqssssqassasaqzswsssssssssssqqqa")
  expect screen.contains(needs_a_bird) and screen.contains("[space] eagle")
  expect screen.contains("[t] lures a hawk")
}

test "all of the advice is shown, however many birds are in reach" {
  // No sky has more than five birds. The hawk in the top row is one that a taunt would lure.
  crowd = "ppEc".first_bytes(each(0..=4)).pad_end(4, '.')
  map = "{crowd[..3]}...H\n{crowd[3..]}w=" + "\n.".repeat(each(0, 12))
  var game = Game(map, each(1, 3)), page = Frame.new((80, 3))
  for action in route.actions(each("", "d", "q", "dasss")) { game.play(action) }

  status = advice.advise(game)
  draw_footer(edit page, 0, status, "A tip.")
  said = status.line().words().list()
  expect page.text().words().list().first_items(said.size) == said
}

test "on a high ledge in the gorge she's told that she needs a bird, and goes on to win" {
  on_ledge = "nnn" + "asasqqwsssttsqedstessswtsstd"
  screen = screen_after(on_ledge)
  expect screen.contains("Turn 28") and screen.contains("◇◇◇")
  expect screen.contains(needs_a_bird) and screen.contains("[t] lures a hawk")

  on_crow = on_ledge + "sstssssttssssss"
  later = screen_after(on_crow)
  expect later.contains("Turn 43") and later.contains("«c»") and later.contains("◆◇◇")

  last = screen_after(on_crow + "sswssastasesssssssssesssssq")
  expect last.contains("Turn 70") and last.contains("The wren goes higher!")
}

test "on a high ledge in the rookery she's told that she needs a bird, and offered one" {
  screen = screen_after("n" + "dsssssssesttsessedsstsdtttsssssssstzwte")
  expect screen.contains("Turn 39") and screen.contains("{needs_a_bird}  [space] hawk")
}

test "the key that closes the guide takes no turn" {
  expect screen_after("?").contains("Whoever flies highest")
  expect screen_after("d?w") == screen_after("d")
}

test "the guide tells of undoing a retry, of saving, of bests and par, and of quitting" {
  page = screen_after("?")
  expect page.contains("Undo takes back a retry") and page.contains("saved as you play.")
  expect shows_all(page, ["b      watch your best win", "m      list the skies", "for its star."])
  expect page.contains("quit (y confirms if unsaved)") and page.contains("Press any key to fly.")
}

test "the guide tells of taking over, and none of its parts covers another" {
  expect shows_all(screen_after("?"), [
    "save a flutter for the very top.\n",
    "Eagle  seeks rising air",
    "a diving hawk can catch you.\n",
    "enter   take over from v or b (a win with help from v earns no crown or star)\n",
  ])
}
