import ./levels
import ./route

test "what's forecast is what happens, at every point of every route" {
  level = levels.all[each(0..levels.all.size)]
  var game = level.start()
  for action in route.actions(level.route) {
    var real = copy game
    for turn in turns_ahead(game, 9) {
      real.play(:rest)
      expect turn.birds == real.birds and turn.wren == real.wren
    }

    game.play(action)
  }
}

test "a forecast has her picked up, carried to the grain and carried back" {
  turns = turns_ahead(Game("pw.g", 3), 8)
  expect turns.map(turn => turn.birds[0].at.x) == [1, 2, 3, 3, 3, 2, 1, 0]
  expect turns.all(turn => turn.wren.at == turn.birds[0].at)
}

test "a forecast allows for her fall, which a hawk sees" {
  turns = turns_ahead(Game("w\n.\n.......H", 3), 5)
  expect turns.map(turn => turn.wren.at.y) == [1, 0, 0, 0, 0]
  expect turns.map(turn => turn.birds[0].at.x) == [5, 3, 1, 0, 0]
}
