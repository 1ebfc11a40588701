// What the player is doing. This module knows nothing about the screen.
import ./forecast
import ./game { Action, Game, Refusal }
import ./levels { Level }
import ./route

pub type LevelIndex = Int where 0 <= it < levels.all.size

pub type App {
  pub is_reading_guide: Bool = true,
  // The skies that the player has won since the program started.
  pub readonly won: Set<LevelIndex> = Set(),
  pub readonly level_index: LevelIndex = 0,
  pub readonly game: Game,
  // The actions that led to `game`.
  pub readonly history: List<Action> = [],
  // While the sky's route plays by itself, this is the flight that the player left to watch it.
  paused_flight: List<Action>? = none,
  // The bird whose sight and whole forecast are shown.
  pub readonly watched: Size? = none,
  // Why the last key did nothing.
  pub readonly refusal: Refusal? = none,
  // Counts the frames of the animation, which doesn't affect the game.
  pub readonly beat: Size = 0,
}

pub fn App.new() -> App { App { game: levels.all[0].start() } }

pub fn App.level(self) -> Level { levels.all[@level_index] }

// Nothing in a game is random, so its actions are enough to bring it back.
fn App.replay(edit self, take actions: List<Action>) {
  @game = @level().start()
  for action in actions { @game.play(action) }
  @history = actions
  @refusal = none
}

pub fn App.restart(edit self) { @replay([]) }

pub fn App.undo(edit self) {
  var earlier = copy @history
  if earlier.pop() is not none { @replay(earlier) }
}

// After the last sky comes the first.
pub fn App.change_sky(edit self, step: Int) {
  @level_index = (@level_index + step).floor_mod(levels.all.size)
  @watched = none
  @restart()
}

pub fn App.play(edit self, action: Action) {
  // The player's turn is the very one that a forecast plays.
  claim identical(@game, forecast.after(old @game, action))

  @refusal = @game.refusal(action)
  if @refusal is none { @history.push(action) }
  @game.play(action)
  if @game.ending == :crowned and not @is_demonstrating() { @won.add(@level_index) }
}

// After the last bird, none is watched.
pub fn App.watch_next(edit self) {
  next = if @watched is some(index) { index + 1 } else { 0 }
  @watched = if next < @game.birds.size { next } else { none }
}

pub fn App.is_demonstrating(self) -> Bool { @paused_flight is not none }

pub fn App.start_demonstration(edit self) {
  @paused_flight = @history
  @restart()
}

pub fn App.stop_demonstration(edit self) {
  if @paused_flight.take() is some(actions) { @replay(actions) }
}

pub fn App.tick(edit self) {
  @beat += 1
  if @is_demonstrating() and route.actions(@level().route).get(@history.size) is some(action) {
    @play(action)
  }
}
