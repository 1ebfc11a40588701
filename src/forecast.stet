// What's going to happen. It plays the real rules on a copy of the game, so it can't differ from
// them.
import ./game { Action, Game }

// The game after one more turn.
pub fn after(game: Game, action: Action) -> Game {
  var next = copy game
  next.play(action)
  next
}

// The game after each of the next turns, if the wren keeps still.
pub fn turns_ahead(game: Game, count: Size) -> List<Game> {
  claim result.size == count
  claim every turn, future in result {
    identical(future, after(if turn == 0 { game } else { result[turn - 1] }, :rest))
  }

  var turns = List<Game>(), now = copy game
  for _ in 0..count {
    now.play(:rest)
    turns.push(now)
  }

  turns
}
