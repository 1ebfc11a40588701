import ./flights { at_par, caught_in_cloudbank, slow_rookery }
import ./headless { NoStalls, app_after, frame_of, screen_after }
import ./key_timing { KeyTiming }
import ./screen { listed_skies, on_terminal }

with KeyTiming = NoStalls {}

test "the list says how each sky stands, and can be read with no colors" {
  app = app_after("{at_par[0]}n{slow_rookery}rddn{caught_in_cloudbank}m")
  shown = on_terminal(frame_of(app), :no_color).text()
  expect shown.contains("2 crowns and 1 star\n")
  expect listed_skies(shown) == [
    "1. The Barnyard ♛★ 34 turns, 9 flaps Par 34 Turn 34, crowned",
    "2. The Rookery ♛ 51 turns, 12 flaps Par 32 Turn 2",
    "▸ 3. The Cloudbank · Par 36 Turn 28, caught",
    "4. Hawk Gorge · Par 50 Turn 0",
    "5. The Crowning · Par 51 Turn 0",
  ]
}

test "reaching the last three pars earns 3 crowns and 3 stars" {
  shown = screen_after("nn{at_par[2]}n{at_par[3]}n{at_par[4]}m")
  expect shown.contains("3 crowns and 3 stars")
  expect listed_skies(shown)[2..] == [
    "3. The Cloudbank ♛★ 36 turns, 8 flaps Par 36 Turn 36, crowned",
    "4. Hawk Gorge ♛★ 50 turns, 13 flaps Par 50 Turn 50, crowned",
    "▸ 5. The Crowning ♛★ 51 turns, 10 flaps Par 51 Turn 51, crowned",
  ]
}

test "Up and Down, or w and x, choose a sky and wrap round" {
  (up, down) = each(("w", "x"), ("W", "X"), ("\x1b[A", "\x1b[B"))
  expect screen_after("m{down}").contains("▸ 2.") and screen_after("m{up}").contains("▸ 5.")
  expect screen_after("m{up}{down}") == screen_after("m")
}

test "Enter goes to the chosen sky as it was left, and Esc or m goes back" {
  expect screen_after("dsssss" + "ndd" + "mw\r") == screen_after("dsssss")
  expect screen_after("ndd\t" + each("mw\x1b", "mwm", "m\r")) == screen_after("ndd\t")
}

test "no other key does anything in the list" {
  keys = at_par[0] + "rds"
  var others: List<Text> = ["\x7f", "\x1b[C", "\x1b[D", "\x1b[H", "\x1b[6~", "\x1bw"]
  for key in "qeadzcstunprvby? \t0123456789".chars { others.push("{key}") }
  for key in others {
    expect screen_after("{keys}m{key}") == screen_after("{keys}m")
    expect screen_after("{keys}m{key}m") == screen_after(keys)
  }
}
