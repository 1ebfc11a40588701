// Watching a sky's route or the player's best, and taking over from it.
import ./app { App }
import ./flights { at_par, caught_in_cloudbank, slow_rookery, thrifty_barnyard }
import ./headless {
  NoStalls, app_after, check_shows, press, screen_after, shows_all, status_line, text_of, type_keys,
  watch,
}
import ./key_timing { KeyTiming }
import ./levels
import ./route
import ./score { Score }
import ./screen { listed_skies }

with KeyTiming = NoStalls {}

fn taken_over(keys: Str, key: Str, turn: Int) -> App {
  var app = app_after(keys)
  watch(edit app, key, turn)
  press(edit app, :enter)
  app
}

test "v plays a winning route, and any key brings back the player's own flight" {
  var app = App.new()
  press(edit app, :enter)
  press(edit app, :char('w'))
  before = copy app.game.wren
  press(edit app, :char('v'))
  for _ in 0..100 { app.tick() }
  expect app.game.ending == :crowned and app.crowns() == 0

  press(edit app, :char('w'))
  app.tick()
  expect app.game.wren == before and app.logbook().flight.moves == [:flap(:up)]
}

test "b plays the player's best and v the route, a turn on each beat, until any key is pressed" {
  (key, flight, caption) =
    each(("b", at_par[1], "Here's your own best."), ("v", slow_rookery, "Here's one way to win."))

  keys = "n{at_par[1]}rdd"
  var app = app_after(keys + key), left = app_after(keys), by_hand = app_after("n")
  for move in flight.chars {
    app.tick()
    left.tick()
    press(edit by_hand, :char(move))
    check_shows(app, 1, by_hand.turn(), by_hand.game)
    expect text_of(app).contains(caption) and not text_of(app).contains("THE WREN GOES HIGHER")
  }

  type_keys(edit app, "r")
  expect text_of(app) == text_of(left)
}

test "with no best, b says so and changes nothing, even once she's caught" {
  keys = each("dsssss", "nn" + caught_in_cloudbank, at_par[0] + "ns")
  var lines = screen_after(keys).lines().map(line => Text(line))
  lines[21] = " No win here yet."
  expect screen_after(keys + "b").lines().map(line => Text(line)) == lines

  next = each("s", "u", "r", "n", "vs")
  expect screen_after(keys + "b" + next) == screen_after(keys + next)
}

test "any other key goes back, and outside a demonstration Enter does nothing" {
  var app = app_after("dsssss")
  watch(edit app, "v", 3)
  type_keys(edit app, "d")
  back = text_of(app)
  expect shows_all(back, ["Turn 6\n", "◆◆◆"])
  press(edit app, :enter)
  expect text_of(app) == back and app.progress() == app_after("dsssss").progress()
}

test "keys with Ctrl, Alt or Shift, unknown keys and pastes don't leave a demonstration" {
  // Ctrl-A, Alt-X, Shift-Tab, Shift-Up, the number pad's 5 with Num Lock off, and a pasted s.
  key = each("\x01", "\x1bx", "\x1b[Z", "\x1b[1;2A", "\x1b[E", "\x1b[200~s\x1b[201~")
  expect screen_after("dv{key}") == screen_after("dv") and screen_after("dvS") == screen_after("d")
}

test "Enter takes over from the barnyard's route, and the sky then waits" {
  var app = app_after("")
  watch(edit app, "v", 10)
  expect status_line(app) == "Here's one way to win. Enter takes over. Any other key goes back."

  press(edit app, :enter)
  for _ in 0..=5 {
    expect shows_all(text_of(app), ["Turn 10\n", "on the pigeon", "Pigeon ↑1", " 4/12", "◆◆◆"])
    app.tick()
  }

  type_keys(edit app, "s")
  expect shows_all(text_of(app), ["Turn 11\n", " 5/12"]) and app.game.wren.at.y == 2
}

test "Enter takes over from the player's best" {
  var app = app_after("n{at_par[1]}r")
  watch(edit app, "b", 10)
  expect status_line(app) == "Here's your own best. Enter takes over. Any other key goes back."

  press(edit app, :enter)
  expect shows_all(text_of(app), ["Turn 10\n", "on the pigeon", "Pigeon ↑2", " 1/12", "◆◆◆◇"])
  type_keys(edit app, "s")
  expect shows_all(text_of(app), ["Turn 11\n", "◆◆◆◆"]) and app.game.wren.at.y == 3
}

test "on any turn of any demonstration, taking over changes nothing above the line of advice" {
  level = each(0..levels.all.size)
  (key, flight) = each(("v", levels.all[level].route), ("b", at_par[level]))
  var app = app_after("n".repeat(level) + "{at_par[level]}rt\t{key}")
  for _ in 1..route.actions(flight).size {
    app.tick()
    var taken = copy app
    press(edit taken, :enter)
    expect not taken.is_demonstrating()
    expect text_of(taken).lines()[..21] == text_of(app).lines()[..21]
  }
}

test "on a demonstration's turn 0 and at its crown, Enter only goes back" {
  (key, flight) = each(("v", "one way to win"), ("b", "your own best"))
  before = app_after("{at_par[0]}rdsssss")
  var app = copy before
  watch(edit app, key, each(0, 34, 40))
  expect status_line(app) == "Here's {flight}. Any key goes back to your flight."
  press(edit app, :enter)
  expect app.progress() == before.progress()
  check_shows(app, sky: 0, turn: 6, before.game)
}

test "u goes back through the turns that were shown, and then to the flight that was under way" {
  var app = taken_over("", "v", 10)
  type_keys(edit app, "w")
  expect shows_all(text_of(app), ["Turn 11\n", "^w^", "◆◆◇"]) and app.game.wren.at.y == 2
  type_keys(edit app, "uuuuu")
  expect shows_all(text_of(app), ["Turn 6\n", "◆◆◆", "[space] pigeon"])

  app = taken_over("aa", "v", 10)
  type_keys(edit app, "u".repeat(11))
  expect app.progress() == app_after("aa").progress()
}

test "a win that's taken over from v earns no best, crown or star" {
  var app = taken_over("", "v", 33)
  type_keys(edit app, each("", "ru", "np", "vs", "u".repeat(32) + thrifty_barnyard[1..33]) + "w")
  banner = ["A win with help sets no best.", "in 34 turns, 5 flaps", "No best yet"]
  expect shows_all(text_of(app), banner)

  type_keys(edit app, "m")
  expect text_of(app).contains("0 crowns and 0 stars")
  expect listed_skies(text_of(app))[0] == "▸ 1. The Barnyard · Par 34 Turn 34, crowned"
}

test "a better win with help leaves the best, until it's undone to turn 0 and flown by hand" {
  var app = taken_over(at_par[0], "v", 33)
  type_keys(edit app, "w")
  expect shows_all(text_of(app), ["with help", "in 34 turns, 5 flaps", "Best 34 turns, 9 flaps"])

  type_keys(edit app, each("r", "u".repeat(34)) + thrifty_barnyard)
  expect text_of(app).contains("New best") and app.best_score(0) == Score { turns: 34, flaps: 5 }
}

test "a better ending to the player's own best is a new best" {
  var app = taken_over(at_par[0], "b", 2)
  type_keys(edit app, thrifty_barnyard[2..])
  expect text_of(app).contains("New best") and app.best_score(0) == Score { turns: 34, flaps: 5 }
}
