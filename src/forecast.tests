import ./levels
import ./route

test "what's forecast is what happens, at every point of every route" {
  level = levels.all[each(0..levels.all.size)]
  var game = level.start()
  for action in route.actions(level.route) {
    var real = copy game
    for turn in turns_ahead(game, 9) {
      real.play(:rest)
      expect turn.birds == real.birds and turn.wren == real.wren
    }

    game.play(action)
  }
}
