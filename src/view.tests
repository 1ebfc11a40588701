import ./flights { at_par, slow_rookery, thrifty_barnyard }
import ./game { Action, Game }
import ./headless {
  NoStalls, Sitting, along_route, app_after, screen_after, screen_of, shows_all, status_line,
  type_keys,
}
import ./key_timing { KeyTiming }
import ./levels
import ./route
import ./score { Score }
import ./screen { text }
import ./space { Height, Spot }

with KeyTiming = NoStalls {}

const needs_a_bird = "No wingbeats, and no rest up here. You need a bird, or u to undo."

test "the screen shows the wren and her wingbeats" {
  expect screen_after("").contains("(w)") and screen_after("").contains("◆◆◆")
  expect screen_after("w").contains("^w^") and screen_after("w").contains("◆◆◇")
}

test "letters, digits and arrows fly alike" {
  expect screen_after(each("8", "\x1b[A")) == screen_after("w")
}

test "a flap that's refused says why" { expect screen_after("wwww").contains("no wingbeats left") }

test "a small window asks for more room" {
  expect screen_after("", each((79, 24), (80, 23))).contains("Enlarge")
}

test "the pigeon leaves its loft when time passes" {
  expect screen_after("").count("(p)") == 2 and screen_after(" ").count("(p)") == 1
}

test "a carrier's suspicion is shown" {
  screen = screen_after("d" + " ".repeat(8))
  expect screen.contains("«p»") and screen.contains("Pigeon") and screen.contains("3/12")
}

test "a bird above the screen is an arrow at its edge" {
  expect screen_after("n" + " ".repeat(10)).contains("▴E▴")
}

test "the key that closes the guide takes no turn" {
  expect screen_after("?").contains("Whoever flies highest")
  expect screen_after("d?w") == screen_after("d")
}

test "the guide tells of undoing a retry, of saving, of bests and par, and of quitting" {
  page = screen_after("?")
  expect page.contains("Undo takes back a retry") and page.contains("saved as you play.")
  expect shows_all(page, ["b      watch your best win", "m      list the skies", "for its star."])
  expect page.contains("quit (y confirms if unsaved)") and page.contains("Press any key to fly.")
}

test "the guide tells of taking over, and none of its parts covers another" {
  expect shows_all(screen_after("?"), [
    "save a flutter for the very top.\n",
    "Eagle  seeks rising air",
    "a diving hawk can catch you.\n",
    "enter   take over from v or b (a win with help from v earns no crown or star)\n",
  ])
}

test "Caps Lock changes nothing" { expect screen_after("DW") == screen_after("dw") }

test "each sky's tip fits the screen, and winning them all says so" {
  var keys = ""
  for index, level in levels.all {
    expect screen_after(keys).contains(level.tip)
    keys.add(level.route.replace(" ", ""))
    expect screen_after(keys).contains("Every sky is hers.") == (index == levels.all.size - 1)
    keys.add("n")
  }
}

test "any keys, in a window of any size, leave her wingbeats on show" (
  choices: List<u8>,
  extra: (u8, u8),
) {
  alphabet = "qweadzxcssssttunpr\t"
  var keys = ""
  for choice in choices.first_items(30) { keys.push(alphabet[choice % alphabet.size]) }
  expect screen_after(keys, (80 + extra.0 % 40, 24 + extra.1 % 20)).contains("Wingbeats")
}

test "each key flaps in its direction from the middle of its block" {
  // The letters, the digits, and the number pad with Num Lock off, each laid out as on a keyboard.
  block = each(
    ["q", "w", "e", "a", "s", "d", "z", "x", "c"],
    ["7", "8", "9", "4", "5", "6", "1", "2", "3"],
    ["\x1b[H", "\x1b[A", "\x1b[5~", "\x1b[D", " ", "\x1b[C", "\x1b[F", "\x1b[B", "\x1b[6~"],
  )

  for index, key in block {
    // One flap up leaves her in the open at (3, 1), with room on every side.
    var sitting = Sitting()
    _ = sitting.send("w" + key)
    wren = sitting.app.game.wren
    expect (wren.at.x, wren.at.y, wren.wingbeats)
      == if index == 4 { (3, 0, 2) } else { (2 + index % 3, 2 - index / 3, 1) }
  }
}

test "0 taunts as t does, and Backspace undoes as u does" {
  expect app_after("0").logbook().flight.moves == [Action.taunt]
    and app_after("t").logbook().flight.moves == [Action.taunt]
  expect screen_after("dw\x7f") == screen_after("d")
}

test "the offer of a taunt isn't cut off when she's on a high ledge with an eagle on its way" {
  screen = screen_after("p" + "sssssssssqqwessssssqqqssssqassasaqzswsssssssssssqqqa")
  expect screen.contains(needs_a_bird) and screen.contains("[space] eagle")
  expect screen.contains("[t] lures a hawk")
}

test "all of the advice is shown, however many birds are in reach" {
  // No sky has more than five birds. The hawk in the top row is one that a taunt would lure.
  crowd = "ppEc".first_bytes(each(0..=4)).pad_end(4, '.')
  map = "{crowd[..3]}...H\n{crowd[3..]}w=" + "\n.".repeat(each(0, 12))
  var game = Game(map, each(1, 3)), page = Frame.new((80, 3))
  for action in route.actions(each("", "d", "q", "dasss")) { game.play(action) }

  status = advice.advise(game)
  draw_footer(edit page, 0, status, "A tip.")
  said = status.line().words().list()
  expect page.text().words().list().first_items(said.size) == said
}

test "in a tall window, the banner doesn't hide her as she wins the barnyard" {
  expect screen_after(levels.all[0].route.replace(" ", ""), (100, 40)).contains("\\♛/")
}

test "the crowning shows her, the eagle below her and the banner, in any sky and any window" {
  level = each(0..levels.all.size)
  app = app_after("n".repeat(level) + levels.all[level].route.replace(" ", ""))
  screen = screen_of(app, each(24..=33))
  expect screen.cell(app.game.wren.at) is some(wren) and text(wren) == "\\♛/"
  expect screen.cell(Spot { ..app.game.wren.at, y: app.game.sky.summit }) is some(eagle)
    and eagle[1].char == 'E'
  expect screen.rows.any(row => text(row).contains("THE WREN GOES HIGHER"))
}

test "on a high ledge in the gorge she's told that she needs a bird, and goes on to win" {
  on_ledge = "nnn" + "asasqqwsssttsqedstessswtsstd"
  screen = screen_after(on_ledge)
  expect screen.contains("Turn 28") and screen.contains("◇◇◇")
  expect screen.contains(needs_a_bird) and screen.contains("[t] lures a hawk")

  on_crow = on_ledge + "sstssssttssssss"
  later = screen_after(on_crow)
  expect later.contains("Turn 43") and later.contains("«c»") and later.contains("◆◇◇")

  last = screen_after(on_crow + "sswssastasesssssssssesssssq")
  expect last.contains("Turn 70") and last.contains("The wren goes higher!")
}

test "on a high ledge in the rookery she's told that she needs a bird, and offered one" {
  screen = screen_after("n" + "dsssssssesttsessedsstsdtttsssssssstzwte")
  expect screen.contains("Turn 39") and screen.contains("{needs_a_bird}  [space] hawk")
}

test "a best gives way to fewer turns or fewer flaps, and to nothing else" {
  var app = app_after("n" + slow_rookery)
  expect app.best_score(1) == Score { turns: 51, flaps: 12 }
  type_keys(edit app, "r{at_par[1]}r{slow_rookery}" + "u".repeat(200))
  expect app.best_score(1) == Score { turns: 32, flaps: 8 } and app.crowns() == 1

  // The last flight ties with the one before, and ends with another flap.
  type_keys(edit app, "p{at_par[0]}r{thrifty_barnyard}uq")
  expect app.game.ending == :crowned and app.logbook().best == route.actions(thrifty_barnyard)
}

test "the par is on show on every turn, and the best's turns once there is one" {
  (level, par) = each((0, 34), (1, 32), (2, 36), (3, 50), (4, 51))
  for app in along_route(level) {
    rows = screen_of(app).rows.map(row => text(row[60..]))
    expect rows[18].trim() == "Par {par}" and rows[19].is_blank()
  }

  expect screen_after("n".repeat(level) + at_par[level] + "rs").contains("Best {par} ★")
}

test "in the rookery, the banner tells of a first best, a better one and the best that stands" {
  first = screen_after("n{slow_rookery}")
  expect shows_all(first, ["in 51 turns, 12 flaps", "New best", "·   ♛   ·   ·   ·"])
  expect first.count("Par 32") == 2 and not first.contains("★")

  second = screen_after("n{slow_rookery}r{at_par[1]}")
  expect shows_all(second, ["in 32 turns, 8 flaps", "New best", "·   ♛★  ·   ·   ·"])

  third = screen_after("n{slow_rookery}r{at_par[1]}r{slow_rookery}")
  expect shows_all(third, ["in 51 turns, 12 flaps", "Best 32 turns, 8 flaps", "♛★"])
  expect not third.contains("New best")
}

test "in the barnyard, refused and undone moves don't count, and a tie is no new best" {
  expect shows_all(screen_after(at_par[0]), ["in 34 turns, 9 flaps", "♛★"])

  keys = "{at_par[0]}rxau{thrifty_barnyard}"
  expect shows_all(screen_after(keys), ["in 34 turns, 5 flaps", "New best"])

  tie = screen_after(keys + "uq")
  expect shows_all(tie, ["THE WREN GOES HIGHER", "in 34 turns, 5 flaps", "Best 34 turns, 5 flaps"])
  expect not tie.contains("New best")
}

test "New best stays until she leaves that turn" {
  expect screen_after(at_par[0] + each("s", "\t", "?s")).contains("New best")
  expect screen_after(at_par[0] + each("np", "ru", "vs")).contains("Best 34 turns, 9 flaps")
}

test "the banner widens for a very long flight" {
  // The barnyard's birds are back where they began every 180 turns.
  app = app_after("asds".repeat(270) + thrifty_barnyard)
  expect screen_of(app).rows
    .any(row => text(row).contains(" Height 18, in 1,114 turns, 545 flaps "))
}

test "the line of keys names m, and all of it fits" {
  expect screen_after("").lines()[23] == " {key_help}" and key_help.contains(" m list ")
}

test "the line says why the last key did nothing, until a move or an undo" {
  var app = app_after("")
  for (keys, line, turn) in [
    ("x", "You can't fly that way.", 0),
    ("b", "No win here yet.", 0),
    ("\t", "No win here yet.", 0),
    ("mm", "No win here yet.", 0),
    ("?s", "No win here yet.", 0),
    ("x", "You can't fly that way.", 0),
    ("wt", "You're in plain view already.", 1),
    ("b", "No win here yet.", 1),
    ("u", "Hidden on a perch.", 0),
  ] {
    type_keys(edit app, keys)
    expect status_line(app) == line and screen_of(app).header.ends_with("Turn {turn}")
  }
}
