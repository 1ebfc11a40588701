// What the player is doing. This module knows nothing about the screen.
import ./game { Action, Game, Refusal }
import ./levels { Level }

pub type LevelIndex = Int where 0 <= it < levels.all.size

pub type App {
  pub readonly level_index: LevelIndex = 0,
  pub readonly game: Game,
  // The bird whose sight and whole forecast are shown.
  pub readonly watched: Size? = none,
  // Why the last key did nothing.
  pub readonly refusal: Refusal? = none,
  // Counts the frames of the animation, which doesn't affect the game.
  pub readonly beat: Size = 0,
}

pub fn App.new() -> App { App { game: levels.all[0].start() } }

pub fn App.level(self) -> Level { levels.all[@level_index] }

pub fn App.restart(edit self) {
  @game = @level().start()
  @refusal = none
  @watched = none
}

// After the last sky comes the first.
pub fn App.change_sky(edit self, step: Int) {
  @level_index = (@level_index + step).floor_mod(levels.all.size)
  @restart()
}

pub fn App.play(edit self, action: Action) {
  @refusal = @game.refusal(action)
  @game.play(action)
}

// After the last bird, none is watched.
pub fn App.watch_next(edit self) {
  next = if @watched is some(index) { index + 1 } else { 0 }
  @watched = if next < @game.birds.size { next } else { none }
}

pub fn App.tick(edit self) { @beat += 1 }
