// What the player is doing. This module knows nothing about the screen.
import ./forecast
import ./game { Action, Game, Refusal }
import ./levels { Level }
import ./logbook { Logbook }
import ./route

pub type LevelIndex = Int where 0 <= it < levels.all.size

pub type App {
  pub is_reading_guide: Bool = true,
  pub is_asking_to_quit: Bool = false,
  // Whether the player has played any turn, even one that was then undone.
  pub readonly has_played: Bool = false,
  // The skies that the player has won since the program started.
  pub readonly won: Set<LevelIndex> = Set(),
  pub readonly level_index: LevelIndex = 0,
  pub readonly game: Game,
  // The player's own flights in each sky, which a demonstration leaves alone.
  logbooks: List<Logbook> = List.filled(levels.all.size, Logbook()),
  // While the sky's route plays by itself, this is how far it has got.
  demonstration_turn: Size? = none,
  // The bird whose sight and whole forecast are shown.
  pub readonly watched: Size? = none,
  // Why the last key did nothing.
  pub readonly refusal: Refusal? = none,
  // Counts the frames of the animation, which doesn't affect the game.
  pub readonly beat: Size = 0,
}
  claim @logbooks.size == levels.all.size

pub fn App.new() -> App { App { game: levels.all[0].start() } }

pub fn App.level(self) -> Level { levels.all[@level_index] }

// The actions of the flight that the player has under way in this sky.
pub fn App.flight(self) -> [Action] { @logbooks[@level_index].flight }

pub fn App.turn(self) -> Size { @demonstration_turn else @flight().size }

fn replay(start: Game, actions: [Action]) -> Game {
  var now = copy start
  for action in actions { now.play(action) }
  now
}

// Shows the player's flight as it was left.
fn App.resume(edit self) {
  @game = replay(@level().start(), @flight())
  @demonstration_turn = none
  @refusal = none
}

pub fn App.retry(edit self) {
  if @logbooks[@level_index].retry() { @resume() }
}

pub fn App.undo(edit self) {
  if @logbooks[@level_index].undo() { @resume() }
}

// After the last sky comes the first.
pub fn App.change_sky(edit self, step: Int) {
  @level_index = (@level_index + step).floor_mod(levels.all.size)
  @watched = none
  @resume()
}

pub fn App.play(edit self, action: Action) {
  // The player's turn is the very one that a forecast plays.
  claim identical(@game, forecast.after(old @game, action))

  @refusal = @game.refusal(action)
  if @refusal is none {
    @logbooks[@level_index].record(action)
    @has_played = true
  }

  @game.play(action)
  if @game.ending == :crowned { @won.add(@level_index) }
}

// After the last bird, none is watched.
pub fn App.watch_next(edit self) {
  next = if @watched is some(index) { index + 1 } else { 0 }
  @watched = if next < @game.birds.size { next } else { none }
}

pub fn App.is_demonstrating(self) -> Bool { @demonstration_turn is not none }

pub fn App.start_demonstration(edit self) {
  @game = @level().start()
  @demonstration_turn = 0
  @refusal = none
}

pub fn App.stop_demonstration(edit self) { @resume() }

pub fn App.tick(edit self) {
  @beat += 1
  if @demonstration_turn is some(turn) and route.actions(@level().route).get(turn) is some(action) {
    @game.play(action)
    @demonstration_turn = turn + 1
  }
}
