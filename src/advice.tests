fn said(map: Str, letters: Str) -> Text {
  var game = Game(map, 3)
  for action in route.actions(letters) { game.play(action) }
  advise(game).line()
}

expect said("w", "") == "Hidden on a perch."
expect said("w", "w") == "In the open. Flap, or fall."
expect said("wp", "") == "Hidden on a perch.  [d] pigeon"
expect said("w.....H", "") == "Hidden on a perch.  [t] lures a hawk"
expect said("wH" + "\n.".repeat(10), "d") == "Hidden on the hawk, in air too thin for rest."
expect said("wp", "d sssss sssss") == "The pigeon will notice you in 1 turn."
expect said("wp", "d sssss sssss s") == "The pigeon shook you off!"
expect said("w.....H", "ww").starts_with("A hawk is about to strike!")
expect said("..T\n.\n.\n.\n.\nwE", "d sssss").contains("Flutter now!")

expect said("p.w.g", "s") == "Hidden on a perch.  [space] pigeon"
expect said("=\n.\n.\nw" + "\n.".repeat(7), "www").starts_with("Stranded")

test "it doesn't suggest a taunt that would get her caught" {
  expect not said("w.H", "").contains("[t]")
}

test "the warning counts down the last 3 turns, and the news of her fall lasts for one" {
  expect said("wp", "d" + "s".repeat(7)) == "Hidden on the pigeon."
  expect said("wp", "d" + "s".repeat(8)) == "The pigeon will notice you in 3 turns."
  expect said("wp", "d" + "s".repeat(12)) == "Hidden on a perch."
}

test "she isn't stranded on a perch where she can rest" {
  expect said("=\n.\n.\nw", "www") == "Hidden on a perch."
}

test "a bird in any cell beside her is offered, with the key that reaches it" {
  (map, key) = each(
    ("p..\n.w.\n...", "q"),
    (".p.\n.w.\n...", "w"),
    ("..p\n.w.\n...", "e"),
    ("...\npw.\n...", "a"),
    ("...\n.wp\n...", "d"),
    ("...\n.w.\np..", "z"),
    ("...\n.w.\n..p", "c"),
  )

  expect said(map, "").ends_with("  [{key}] pigeon")
}

test "a bird just below her perch is offered too" {
  expect said("w=\n.p", "d") == "Hidden on a perch.  [x] pigeon"
}
