// What the player is doing. This module knows nothing about the screen.
import ./forecast
import ./game { Action, Game, Refusal }
import ./levels { Level }
import ./logbook { Logbook }
import ./route

pub type LevelIndex = Int where 0 <= it < levels.all.size

pub type App {
  pub is_reading_guide: Bool = true,
  // The skies that the player has won since the program started.
  pub readonly won: Set<LevelIndex> = Set(),
  pub readonly level_index: LevelIndex = 0,
  pub readonly game: Game,
  // The player's own flights, which a demonstration leaves alone.
  pub readonly logbook: Logbook = Logbook(),
  // While the sky's route plays by itself, this is how far it has got.
  demonstration_turn: Size? = none,
  // The bird whose sight and whole forecast are shown.
  pub readonly watched: Size? = none,
  // Why the last key did nothing.
  pub readonly refusal: Refusal? = none,
  // Counts the frames of the animation, which doesn't affect the game.
  pub readonly beat: Size = 0,
}

pub fn App.new() -> App { App { game: levels.all[0].start() } }

pub fn App.level(self) -> Level { levels.all[@level_index] }

pub fn App.turn(self) -> Size { @demonstration_turn else @logbook.flight.size }

// Shows the flight that the logbook has under way.
fn App.resume(edit self) {
  @game = @level().start()
  for action in @logbook.flight { @game.play(action) }
  @demonstration_turn = none
  @refusal = none
}

pub fn App.retry(edit self) {
  if @logbook.retry() { @resume() }
}

pub fn App.undo(edit self) {
  if @logbook.undo() { @resume() }
}

// After the last sky comes the first.
pub fn App.change_sky(edit self, step: Int) {
  @level_index = (@level_index + step).floor_mod(levels.all.size)
  @watched = none
  @logbook = Logbook()
  @resume()
}

pub fn App.play(edit self, action: Action) {
  // The player's turn is the very one that a forecast plays.
  claim identical(@game, forecast.after(old @game, action))

  @refusal = @game.refusal(action)
  if @refusal is none { @logbook.record(action) }
  @game.play(action)
  if @game.ending == :crowned { @won.add(@level_index) }
}

// After the last bird, none is watched.
pub fn App.watch_next(edit self) {
  next = if @watched is some(index) { index + 1 } else { 0 }
  @watched = if next < @game.birds.size { next } else { none }
}

pub fn App.is_demonstrating(self) -> Bool { @demonstration_turn is not none }

pub fn App.start_demonstration(edit self) {
  @game = @level().start()
  @demonstration_turn = 0
  @refusal = none
}

pub fn App.stop_demonstration(edit self) { @resume() }

pub fn App.tick(edit self) {
  @beat += 1
  if @demonstration_turn is some(turn) and route.actions(@level().route).get(turn) is some(action) {
    @game.play(action)
    @demonstration_turn = turn + 1
  }
}
