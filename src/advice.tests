fn said(map: Str, letters: Str) -> Text {
  var game = Game(map, 3)
  for action in route.actions(letters) { game.play(action) }
  advise(game).text
}

expect said("w", "") == "Hidden on a perch."
expect said("w", "w") == "In the open. Flap, or fall."
expect said("wp", "") == "Hidden on a perch.  [d] pigeon"
expect said("w.....H", "") == "Hidden on a perch.  [t] lures a hawk"
expect said("wH" + "\n.".repeat(10), "d") == "Hidden on the hawk, in air too thin for rest."
expect said("wp", "d sssss sssss") == "The pigeon will notice you in 1 turn."
expect said("wp", "d sssss sssss s") == "The pigeon shook you off!"
expect said("w.....H", "ww").starts_with("A hawk is about to strike!")
expect said("..T\n.\n.\n.\n.\nwE", "d sssss").contains("Flutter now!")

expect said("p.w.g", "s") == "Hidden on a perch.  [space] pigeon"
expect said("=\n.\n.\nw" + "\n.".repeat(7), "www").starts_with("Stranded")

test "it doesn't suggest a taunt that would get her caught" {
  expect not said("w.H", "").contains("[t]")
}
