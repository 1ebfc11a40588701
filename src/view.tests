// A Session runs the view with no terminal.

// Returns the text on the screen after the guide is closed and these keys are typed.
fn screen_after(keys: Str, size: (Int, Int) = (80, 24)) -> Text {
  var app = App.new(), session = ui.Session.new(size)
  session.send_keys("\r" + keys)
  frame = session.render((edit provider) => with ui.View = edit provider { show(edit app) })
  frame.text()
}

test "the screen shows the wren and her wingbeats" {
  expect screen_after("").contains("(w)") and screen_after("").contains("◆◆◆")
  expect screen_after("w").contains("^w^") and screen_after("w").contains("◆◆◇")
}

test "letters, digits and arrows fly alike" {
  expect screen_after(each("8", "\x1b[A")) == screen_after("w")
}

test "a flap that's refused says why" { expect screen_after("wwww").contains("no wingbeats left") }

test "a small window asks for more room" {
  expect screen_after("", each((79, 24), (80, 23))).contains("Enlarge")
}

test "the pigeon leaves its loft when time passes" {
  expect screen_after("").count("(p)") == 2 and screen_after(" ").count("(p)") == 1
}

test "a carrier's suspicion is shown" {
  screen = screen_after("d" + " ".repeat(8))
  expect screen.contains("«p»") and screen.contains("Pigeon") and screen.contains("3/12")
}

test "n and p go round the skies, and r starts one again" {
  expect screen_after("n").contains("2. The Rookery")
    and screen_after("p").contains("5. The Crowning")
  expect screen_after("nww r") == screen_after("n")
}

// Returns the three characters of a cell, while the ground is on the screen.
fn cell(screen: Str, x: Int, y: Int) -> Text {
  var glyphs = ""
  for char in screen.lines()[20 - y].char_list()[3 + 3 * x..6 + 3 * x] { glyphs.push_char(char) }
  glyphs
}

test "a bird arrives at each of its marks in that many turns" {
  (turns, x, y) = each((1, 7, 6), (2, 6, 5), (3, 5, 4))
  expect cell(screen_after(""), x, y) == " {turns} "
  expect cell(screen_after(" ".repeat(turns)), x, y).contains("p")
}

test "tab shows more of one bird's flight and what it sees, and then of none" {
  expect cell(screen_after(""), 4, 1) == "   " and cell(screen_after("\t\t"), 4, 1) == " 6 "
  expect cell(screen_after("\t\t"), 1, 9) == " · " and cell(screen_after("\t\t"), 0, 9) == "   "
  expect screen_after("\t\t\t") == screen_after("")
}

test "a bird above the screen is an arrow at its edge" {
  expect screen_after("n" + " ".repeat(10)).contains("▴E▴")
}

test "u takes back a turn, even the one that ended the flight" {
  expect screen_after("dswu") == screen_after("ds") and screen_after("u") == screen_after("")
  expect screen_after("wwwwu") == screen_after("ww")

  all_but_last = "dsssssssssssssssdsssssswwssssssss"
  expect screen_after(all_but_last + "w").contains("The wren goes higher!")
  expect screen_after(all_but_last + "wu") == screen_after(all_but_last)
}

test "v plays a winning route, and any key brings back the player's own flight" {
  var app = App.new()
  press(edit app, :enter)
  press(edit app, :char('w'))
  before = copy app.game.wren
  press(edit app, :char('v'))
  for _ in 0..100 { app.tick() }
  expect app.game.ending == :crowned and app.won.is_empty()

  press(edit app, :char('w'))
  app.tick()
  expect app.game.wren == before and app.history == [:flap(:up)]
}

test "the key that closes the guide takes no turn" {
  expect screen_after("?").contains("Whoever flies highest")
  expect screen_after("d?w") == screen_after("d")
}

test "Caps Lock changes nothing" { expect screen_after("DW") == screen_after("dw") }

test "each sky's tip fits the screen, and winning them all says so" {
  var keys = ""
  for index, level in levels.all {
    expect screen_after(keys).contains(level.tip)
    keys.add(level.route.replace(" ", ""))
    expect screen_after(keys).contains("Every sky is hers.") == (index == levels.all.size - 1)
    keys.add("n")
  }
}

test "any keys, in a window of any size, leave her wingbeats on show" (
  choices: List<u8>,
  extra: (u8, u8),
) {
  alphabet = "qweadzxcssssttunpr\t"
  var keys = ""
  for choice in choices.first_items(30) { keys.push(alphabet[choice % alphabet.size]) }
  expect screen_after(keys, (80 + extra.0 % 40, 24 + extra.1 % 20)).contains("Wingbeats")
}
