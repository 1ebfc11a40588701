import sim
import tasks

fn after(map: Str, actions: [Action]) -> Game {
  var game = Game(map, 3)
  for action in actions { game.play(action) }
  game
}

const up = Action.flap(:up)

test "a flap in any direction costs one wingbeat" {
  direction = each(Direction.all)
  game = after("...\n.w.\n...", [:flap(direction)])
  expect game.wren.wingbeats == 2
  expect game.wren.at == Spot { x: 1 + direction.dx, y: 1 + direction.dy }
}

test "with no wingbeats she can't fly" {
  game = after("w", [up, up, up, up])
  expect game.wren.at.y == 3 and game.refusal(up) == :no_wingbeats
}

test "a flap at the edge of the sky costs nothing" {
  expect after("w", [:flap(:left), :flap(:down)]).wren == after("w", []).wren
}

test "falling isn't rest, and a perch stops the fall" {
  game = after("=\nw", [up, up, up, :rest, :rest])
  expect game.wren == Wren { at: Spot { x: 0, y: 1 }, place: :perched, wingbeats: 0 }
}

test "each rest on a perch brings back one wingbeat, up to her limit" {
  expect after("=\n.\nw", [up, up, :rest]).wren.wingbeats == 2
  expect after("=\n.\nw", [up, up, :rest, :rest, :rest]).wren.wingbeats == 3
}

test "rest does nothing in thin air" {
  expect after("w=" + "\n.".repeat(9), [:flap(:right), :rest]).wren.wingbeats == 3
  expect after("w=" + "\n.".repeat(10), [:flap(:right), :rest]).wren.wingbeats == 2
}

const right = Action.flap(:right)

fn rests(count: Size) -> List<Action> { List.filled(count, Action.rest) }

test "she boards a bird by flapping onto it, and it carries her off" {
  game = after("wp...g", [right])
  expect game.wren.place == :aboard(0) and game.wren.at == Spot { x: 2, y: 0 }
}

test "she boards a bird that flies into her cell, at no cost" {
  game = after("p.w.g", rests(2))
  expect game.wren.place == :aboard(0) and game.wren.wingbeats == 3
}

test "riding is rest" { expect after("wp...g", [right, :rest]).wren.wingbeats == 3 }

test "a carrier notices her on the turn that its count fills" {
  almost = after("wp", [right] + rests(10))
  expect almost.wren.place == :aboard(0) and almost.suspicions[0].count == 11

  full = after("wp", [right] + rests(11))
  expect full.wren.place == :perched and full.suspicions[0].count == 12
}

test "shaken off in mid-air, she falls, and gets no rest" {
  // With no rising air in sight, the eagle stays where it is. Taunts keep her from resting on it.
  map = "wE\n.\n.\n."
  ride = [right] + List.filled(4, Action.taunt)
  expect after(map, ride).wren == Wren { at: Spot { x: 1, y: 3 }, place: :airborne, wingbeats: 2 }
  expect after(map, ride + rests(1)).wren
    == Wren { at: Spot { x: 1, y: 2 }, place: :airborne, wingbeats: 2 }
}

test "a bird that has noticed her won't carry her until its count has drained" {
  expect after("wp", [right] + rests(11 + 12)).wren.place == :perched
  expect after("wp", [right] + rests(11 + 13)).wren.place == :aboard(0)
}

test "the count starts on the turn that she boards, whichever of them came to the other" {
  expect after("wp", [right]).suspicions[0].count == 1
  expect after("p.w.g", rests(1)).suspicions[0].count == 0
  expect after("p.w.g", rests(2)).suspicions[0].count == 1
  expect after("p.w.g", [:rest, :taunt]).suspicions[0].count == 3
}

test "when she changes birds, one count drains as the other grows" {
  game = after("wpp", [right] + rests(4) + [right] + rests(1))
  expect game.suspicions.map(suspicion => suspicion.count) == [3, 2]
}

test "each species notices her after its own number of turns" {
  (map, turns) = each(("wE", 12), ("wH", 10), ("wc", 9), ("wp", 12))
  expect after(map, [right] + rests(turns - 2)).wren.place == :aboard(0)
  expect after(map, [right] + rests(turns - 1)).wren.place == :perched
}

test "hopping off and on again doesn't clear the count" {
  expect after("wp", [right] + rests(5) + [Action.flap(:left), right]).suspicions[0].count == 6
}

const short_climb = "..T\n.\n.\n.\n.\nwE"

test "riding to the top wins nothing, and a flutter from there wins the crown" {
  at_top = after(short_climb, [right] + rests(5))
  expect at_top.wren.at.y == at_top.sky.summit and at_top.ending is none
  expect after(short_climb, [right] + rests(5) + [up]).ending == :crowned
}

test "a flutter that only equals the eagle's best isn't enough" {
  expect after(short_climb, [right] + rests(4) + [up]).ending is none
}

test "nothing moves after the end" {
  won = [right] + rests(5) + [up]
  expect after(short_climb, won + rests(3)).wren == after(short_climb, won).wren
}

test "a hawk ignores a hidden wren, and dives at the spot where she taunted" {
  expect after("w......H", rests(3)).birds[0].at.x == 7
  expect after("w......H", [:taunt, :rest]).birds[0].at.x == 3
  expect after("w.......H", [:taunt, :rest]).birds[0].at.x == 8
}

test "a hawk doesn't see a flap or a fall that ends on a perch or a bird" {
  expect after(each("w.....H", "wp....H"), [right]).birds[0].aim.want == :watch

  // She starts in the open air, just above the ground.
  expect after("w\n......H", [:rest]).birds[0].aim.want == :watch
  expect after("w\n.\n......H", [:rest]).birds[0].aim.want == :stoop
}

test "a cloud hides a taunt" { expect after("w..~..H", [:taunt]).birds[0].at.x == 6 }

test "a hawk catches her in the open, or as she taunts" {
  expect after("w..H", [up, up]).ending == :caught
  expect after("w..H", [:taunt, :taunt]).ending == :caught
}

test "if she hides again in time, she boards the hawk that came for her" {
  game = after("w..H", [:taunt, :rest])
  expect game.ending is none and game.wren.place == :aboard(0)
}

test "a taunt isn't rest, and her carrier feels it but doesn't see it" {
  game = after("wH", [right, :taunt])
  expect game.wren.wingbeats == 2 and game.suspicions[0].count == 4
  expect game.birds[0].aim.want == :watch
}

test "a taunt that overfills the count stops it at full, and she's noticed" {
  game = after("wp", [right] + rests(10) + [Action.taunt])
  expect game.suspicions[0].count == 12 and game.wren.place == :perched
}

test "a taunt can draw a hawk into a crow's sight, and start a chase" {
  map = "........H\n.\n.\n.\ncw"
  expect after(map, rests(5)).birds.all(bird => bird.aim.want is :watch)

  chase = after(map, [Action.taunt] + rests(4))
  expect chase.birds.map(bird => bird.aim.want) == [:escape, :mob]
}

fn is_refused(map: Str) -> Bool {
  _ = tasks.isolated(() => Game(map, 3).birds.size) catch _ { return true }
  false
}

test "a map is refused unless it fits, is known, has a wren and has nobody above its summit" {
  sim.allow_panics(1)
  expect not is_refused("w" + ".".repeat(18) + "\n.".repeat(27)) and not is_refused("TEw\n.")
  expect is_refused(each("w" + ".".repeat(19), "w" + "\n.".repeat(28), "w?", "p", "w\nT", ".E\nTw"))
}
