// Bests and par, and the banner that tells of them.
import ./flights { at_par, slow_rookery, thrifty_barnyard }
import ./headless {
  NoStalls, along_route, app_after, screen_after, screen_of, shows_all, type_keys,
}
import ./key_timing { KeyTiming }
import ./levels
import ./route
import ./score { Score }
import ./screen { text }
import ./space { Height, Spot }

with KeyTiming = NoStalls {}

test "a best gives way to fewer turns or fewer flaps, and to nothing else" {
  var app = app_after("n" + slow_rookery)
  expect app.best_score(1) == Score { turns: 51, flaps: 12 }
  type_keys(edit app, "r{at_par[1]}r{slow_rookery}" + "u".repeat(200))
  expect app.best_score(1) == Score { turns: 32, flaps: 8 } and app.crowns() == 1

  // The last flight ties with the one before, and ends with another flap.
  type_keys(edit app, "p{at_par[0]}r{thrifty_barnyard}uq")
  expect app.game.ending == :crowned and app.logbook().best == route.actions(thrifty_barnyard)
}

test "the par is on show on every turn, and the best's turns once there is one" {
  (level, par) = each((0, 34), (1, 32), (2, 36), (3, 50), (4, 51))
  for app in along_route(level) {
    rows = screen_of(app).rows.map(row => text(row[60..]))
    expect rows[18].trim() == "Par {par}" and rows[19].is_blank()
  }

  expect screen_after("n".repeat(level) + at_par[level] + "rs").contains("Best {par} ★")
}

test "in the rookery, the banner tells of a first best, a better one and the best that stands" {
  first = screen_after("n{slow_rookery}")
  expect shows_all(first, ["in 51 turns, 12 flaps", "New best", "·   ♛   ·   ·   ·"])
  expect first.count("Par 32") == 2 and not first.contains("★")

  second = screen_after("n{slow_rookery}r{at_par[1]}")
  expect shows_all(second, ["in 32 turns, 8 flaps", "New best", "·   ♛★  ·   ·   ·"])

  third = screen_after("n{slow_rookery}r{at_par[1]}r{slow_rookery}")
  expect shows_all(third, ["in 51 turns, 12 flaps", "Best 32 turns, 8 flaps", "♛★"])
  expect not third.contains("New best")
}

test "in the barnyard, refused and undone moves don't count, and a tie is no new best" {
  expect shows_all(screen_after(at_par[0]), ["in 34 turns, 9 flaps", "♛★"])

  keys = "{at_par[0]}rxau{thrifty_barnyard}"
  expect shows_all(screen_after(keys), ["in 34 turns, 5 flaps", "New best"])

  tie = screen_after(keys + "uq")
  expect shows_all(tie, ["THE WREN GOES HIGHER", "in 34 turns, 5 flaps", "Best 34 turns, 5 flaps"])
  expect not tie.contains("New best")
}

test "New best stays until she leaves that turn" {
  expect screen_after(at_par[0] + each("s", "\t", "?s")).contains("New best")
  expect screen_after(at_par[0] + each("np", "ru", "vs")).contains("Best 34 turns, 9 flaps")
}

test "in a tall window, the banner doesn't hide her as she wins the barnyard" {
  expect screen_after(levels.all[0].route.replace(" ", ""), (100, 40)).contains("\\♛/")
}

test "the crowning shows her, the eagle below her and the banner, in any sky and any window" {
  level = each(0..levels.all.size)
  app = app_after("n".repeat(level) + levels.all[level].route.replace(" ", ""))
  screen = screen_of(app, each(24..=33))
  expect screen.cell(app.game.wren.at) is some(wren) and text(wren) == "\\♛/"
  expect screen.cell(Spot { ..app.game.wren.at, y: app.game.sky.summit }) is some(eagle)
    and eagle[1].char == 'E'
  expect screen.rows.any(row => text(row).contains("THE WREN GOES HIGHER"))
}

test "the banner widens for a very long flight" {
  // The barnyard's birds are back where they began every 180 turns.
  app = app_after("asds".repeat(270) + thrifty_barnyard)
  expect screen_of(app).rows
    .any(row => text(row).contains(" Height 18, in 1,114 turns, 545 flaps "))
}
