fn after(map: Str, actions: [Action]) -> Game {
  var game = Game(map, 3)
  for action in actions { game.play(action) }
  game
}

const up = Action.flap(:up)

test "a flap in any direction costs one wingbeat" {
  direction = each(Direction.all)
  game = after("...\n.w.\n...", [:flap(direction)])
  expect game.wren.wingbeats == 2
  expect game.wren.at == Spot { x: 1 + direction.dx, y: 1 + direction.dy }
}

test "with no wingbeats she can't fly" {
  game = after("w", [up, up, up, up])
  expect game.wren.at.y == 3 and game.refusal(up) == :no_wingbeats
}

test "a flap at the edge of the sky costs nothing" {
  expect after("w", [:flap(:left), :flap(:down)]).wren == after("w", []).wren
}

test "falling isn't rest, and a perch stops the fall" {
  game = after("=\nw", [up, up, up, :rest, :rest])
  expect game.wren == Wren { at: Spot { x: 0, y: 1 }, place: :perched, wingbeats: 0 }
}

test "each rest on a perch brings back one wingbeat, up to her limit" {
  expect after("=\n.\nw", [up, up, :rest]).wren.wingbeats == 2
  expect after("=\n.\nw", [up, up, :rest, :rest, :rest]).wren.wingbeats == 3
}

test "rest does nothing in thin air" {
  expect after("w=" + "\n.".repeat(9), [:flap(:right), :rest]).wren.wingbeats == 3
  expect after("w=" + "\n.".repeat(10), [:flap(:right), :rest]).wren.wingbeats == 2
}
