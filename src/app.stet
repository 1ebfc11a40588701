// What the player is doing and has flown, and whether that's saved. Keys, timers and drawing are
// left to controls, pacing and view.
import ./forecast
import ./game { Action, Ending, Game, Refusal }
import ./levels { Level }
import ./logbook { Flight, Logbook, flown, is_legal, is_sound }
import ./progress { Progress }
import ./route
import ./save_file { NotSaved, OwnVersions }
import ./score { Score }

pub type LevelIndex = Int where 0 <= it < levels.all.size

// A winning flight that plays by itself, and how far it has got. It's the sky's route, unless it's
// the player's best.
pub data Demonstration { flight: List<Action>, is_best: Bool, turn: Size = 0 }

// `endings` says how each sky's flight has ended, so that drawing the list needn't replay them.
pub data SkyList { chosen: LevelIndex, endings: List<Ending?> }

// The player is doing just one of these, and each of the others leads back to `flying`.
pub type Mode =
  | flying
  | reading_guide
  | asking_to_quit
  | choosing_sky(SkyList)
  | demonstrating(Demonstration)

// Why a key did nothing: the rules refused its move, or it asked for a best where there's none.
pub type Rebuff = refused(Refusal) | no_best

pub type App {
  pub readonly mode: Mode = :reading_guide,
  // Whether the player has played or taken over any turn, even if it was undone, or has a save.
  pub readonly has_played: Bool = false,
  pub readonly level_index: LevelIndex = 0,
  pub readonly game: Game,
  // The player's flights in each sky, which a demonstration leaves alone unless it's taken over.
  logbooks: List<Logbook> = List.filled(levels.all.size, Logbook()),
  // The bird whose sight and whole forecast are shown.
  pub readonly watched: Size? = none,
  // This stays until there's another, or the player leaves that turn.
  pub readonly rebuff: Rebuff? = none,
  // Whether the move that was just played set a best.
  pub readonly is_new_best: Bool = false,
  // Counts the frames of the animation, which doesn't affect the game.
  pub readonly beat: Size = 0,
  // With no path, nothing is saved.
  pub readonly save_path: Path?,
  own_versions: OwnVersions = OwnVersions(),
  // Whether the progress has changed since the last try at saving it.
  pub readonly has_changes: Bool = false,
  // Why that try failed.
  pub readonly save_failure: NotSaved? = none,
}
  claim @logbooks.size == levels.all.size

  // Until a turn is played, there's no flight to lose.
  claim @has_played or every logbook in @logbooks { is_blank(logbook) }

  // However the player came to it, the game is the one that the flight's moves give.
  claim if @mode is not :demonstrating(_) and levels.all[@level_index].start() returns start {
    identical(@game, flown(start, @logbooks[@level_index].flight.moves))
  }

  // A demonstration's game is the one that its turns so far give, and none of them was refused.
  claim if @mode is :demonstrating(shown) {
    shown.turn <= shown.flight.size
      and if levels.all[@level_index].start() returns start {
        identical(@game, flown(start, shown.flight[..shown.turn]))
          and is_legal(start, shown.flight[..shown.turn])
      }
  }

  // What's shown as the player's best, and so is taken over unassisted, really is.
  claim if @mode is :demonstrating(shown) and shown.is_best {
    @logbooks[@level_index].best == shown.flight
  }

  // No flight has a refused move in it, and each best wins its own sky.
  claim every index, logbook in @logbooks {
    if levels.all[index].start() returns start { is_sound(start, logbook) }
  }

  // Nothing worsens or removes a best, and only a move of the player's changes one.
  claim every pub method {
    every index, before in old @logbooks {
      if before.best is some(was) {
        @logbooks[index].best is some(now) and not is_better(was, now)
      }
    }
  }

  claim every pub method except [play] {
    every index, before in old @logbooks { @logbooks[index].best == before.best }
  }

  // Every change is noted, and only a try at saving clears that or a failure.
  claim every pub method except [save] {
    identical(@save_path, old @save_path)
      and identical(@own_versions, old @own_versions)
      and @save_failure == old @save_failure
      and if old @has_changes or @logbooks != old @logbooks or @level_index != old @level_index {
        @has_changes
      }
  }

spec fn flaps_in(flight: [Action]) -> Int { flight.count(action => action is :flap(_)) }

spec fn is_better(flight: [Action], other: [Action]) -> Bool {
  if flight.size == other.size {
    flaps_in(flight) < flaps_in(other)
  } else {
    flight.size < other.size
  }
}

spec fn is_blank(logbook: Logbook) -> Bool {
  logbook.flight.moves.size == 0 and logbook.given_up.size == 0
}

pub fn App.new(take save_path: Path? = none) -> App {
  App { game: levels.all[0].start(), save_path }
}

spec fn is_genuine(saved: Progress) -> Bool {
  saved.level_index < levels.all.size
    and saved.logbooks.size == levels.all.size
    and every index, logbook in saved.logbooks {
      if levels.all[index].start() returns start { is_sound(start, logbook) }
    }
}

// Carries on from a save, at the list of skies. Returns none if no player could have made it.
pub fn App.restore(
  take saved: Progress,
  take save_path: Path,
  take own_versions: OwnVersions,
) -> App? {
  claim if result is some(app) { app.progress() == old saved and app.is_saved() }
  claim if is_genuine(old saved) { result is not none }

  level_index = try LevelIndex.of(saved.level_index)
  if saved.logbooks.size != levels.all.size { return none }
  for index, logbook in saved.logbooks {
    if not logbook.is_possible(levels.all[index].start()) { return none }
  }

  game = saved.logbooks[level_index].game(levels.all[level_index].start())
  var app = App {
    has_played: true,
    level_index,
    game,
    logbooks: saved.logbooks,
    save_path,
    own_versions,
  }

  app.open_list()
  app
}

// Whatever the player has done, the bytes that are saved are accepted, and bring it all back.
pub proof fn comes_back(app: App, path: Path, own_versions: OwnVersions) {
  claim if progress.encode(app.progress()) returns contents {
    progress.decode(contents) == app.progress()
  }

  claim if App.restore(app.progress(), path, own_versions) returns restored {
    restored is some(back) and back.logbooks == app.logbooks and back.level_index == app.level_index
  }
}

pub fn App.progress(self) -> Progress {
  Progress { level_index: @level_index, logbooks: @logbooks }
}

// Writes the progress, unless the save already holds it.
pub fn App.save(edit self) {
  claim identical(self, App {
    ..old self,
    own_versions: @own_versions,
    has_changes: false,
    save_failure: @save_failure,
  })

  claim before save_file.store(path, latest, _) {
    identical(old @save_path, path) and latest == (old self).progress()
  }

  claim @is_saved() == ((old self).is_saved() or save_file.store returned _)

  if @save_path is some(path) and not @is_saved() {
    @save_failure = none
    save_file.store(path, @progress(), edit @own_versions) catch e { @save_failure = e }
  }

  @has_changes = false
}

pub fn App.is_saved(self) -> Bool {
  @save_path is not none and not @has_changes and @save_failure is none
}

pub fn App.has_something_to_lose(self) -> Bool {
  if @save_path is none { @has_played } else { not @is_saved() }
}

pub fn App.level(self) -> Level { levels.all[@level_index] }

pub fn App.logbook(self) -> read Logbook { @logbooks[@level_index] }

pub fn App.turn(self) -> Size {
  if @mode is :demonstrating(shown) { shown.turn } else { @logbook().flight.moves.size }
}

pub fn App.turn_in(self, index: LevelIndex) -> Size { @logbooks[index].flight.moves.size }

// A sky is crowned exactly when it has a best.
pub fn App.best_score(self, index: LevelIndex) -> Score? {
  claim match @logbooks[index].best {
    some(best) =>
      result is some(score) and score.turns == best.size and score.flaps == flaps_in(best)
    none => result is none
  }

  @logbooks[index].best_score()
}

pub fn App.crowns(self) -> Size { @logbooks.count(logbook => logbook.best is not none) }

pub fn App.has_star(self, index: LevelIndex) -> Bool {
  claim result == (@logbooks[index].best is some(best) and best.size <= levels.all[index].par)

  @best_score(index) is some(best) and best.earns_star(levels.all[index].par)
}

pub fn App.stars(self) -> Size {
  List.filled_by(levels.all.size, index => @has_star(index)).count(has_star => has_star)
}

// Goes to a sky, and to the flight that `logbook` has under way there.
fn App.resume(edit self, index: LevelIndex, take logbook: Logbook) {
  proved require @has_played or is_blank(logbook)
  proved require if levels.all[index].start() returns start { is_sound(start, logbook) }

  if index != @level_index or logbook != @logbooks[index] { @has_changes = true }
  @game = logbook.game(levels.all[index].start())
  @level_index = index
  @logbooks[index] = logbook
  @mode = :flying
  @rebuff = none
  @is_new_best = false
}

// Whether the player is in the same sky, and every other sky's flights are as they were.
spec fn stays_in_sky(before: App, after: App) -> Bool {
  after.level_index == before.level_index and every index, logbook in before.logbooks {
    index == before.level_index or after.logbooks.get(index) == logbook
  }
}

// Whether every flight and best is as it was.
spec fn keeps_everything(before: App, after: App) -> Bool {
  after.logbooks == before.logbooks and after.has_played == before.has_played
}

pub fn App.retry(edit self) {
  spec before = (old self).logbook()
  claim stays_in_sky(old self, self)
  claim if before.flight.moves.is_empty() {
    identical(self, old self)
  } else {
    @logbook().flight == Flight {} and @logbook().given_up == before.given_up + [before.flight]
  }

  var logbook = copy @logbook()
  if logbook.give_up() { @resume(@level_index, logbook) }
}

pub fn App.undo(edit self) {
  spec before = (old self).logbook()
  claim stays_in_sky(old self, self)
  claim if before.flight.moves.last() is some(last) {
    @logbook().flight.moves + [last] == before.flight.moves
      and @logbook().given_up == before.given_up
      and @logbook().flight.is_assisted == (before.flight.is_assisted and @turn() > 0)
  } else if before.given_up.is_empty() {
    identical(self, old self)
  } else {
    @logbook().given_up + [@logbook().flight] == before.given_up
  }

  var logbook = copy @logbook()
  if logbook.undo() { @resume(@level_index, logbook) }
}

// After the last sky comes the first.
pub fn App.change_sky(edit self, step: Int) {
  claim keeps_everything(old self, self)

  index = (@level_index + step).floor_mod(levels.all.size)
  @watched = none
  @resume(index, @logbooks[index])
}

// Leaves the guide, the question, the list or a demonstration.
pub fn App.return_to_flight(edit self) {
  claim keeps_everything(old self, self) and @level_index == old @level_index
  claim @mode is :flying

  // Only a demonstration puts another game in the place of the player's.
  if @is_demonstrating() { @resume(@level_index, @logbook()) } else { @mode = :flying }
}

pub fn App.open_guide(edit self) {
  proved require not @is_demonstrating()

  @mode = :reading_guide
}

pub fn App.ask_to_quit(edit self) {
  proved require not @is_demonstrating()

  @mode = :asking_to_quit
}

pub fn App.open_list(edit self) {
  proved require not @is_demonstrating()
  claim keeps_everything(old self, self) and @level_index == old @level_index

  endings = List.filled_by(levels.all.size, index => {
    @logbooks[index].game(levels.all[index].start()).ending
  })

  @mode = :choosing_sky(SkyList { chosen: @level_index, endings })
}

pub fn App.move_choice(edit self, step: Int) {
  claim keeps_everything(old self, self) and @level_index == old @level_index

  if edit @mode is :choosing_sky(list) {
    list.chosen = (list.chosen + step).floor_mod(levels.all.size)
  }
}

pub fn App.enter_chosen_sky(edit self) {
  claim keeps_everything(old self, self)
  claim if old @mode is :choosing_sky(list) { @level_index == list.chosen }

  :choosing_sky(list) = @mode else return
  step = list.chosen - @level_index
  if step == 0 { @return_to_flight() } else { @change_sky(step) }
}

pub fn App.play(edit self, action: Action) {
  proved require not @is_demonstrating()

  // The player's turn is the very one that a forecast plays.
  claim identical(@game, forecast.after(old @game, action))

  // It's added to the flight unless it's refused, and no other flight changes.
  spec before = (old self).logbook()
  claim stays_in_sky(old self, self) and @logbook().given_up == before.given_up
  claim @logbook().flight.moves
    == if (old @game).refusal(action) is none {
      before.flight.moves + [action]
    } else {
      before.flight.moves
    }

  claim @logbook().flight.is_assisted == before.flight.is_assisted

  // The flight becomes the best just when this move wins it unassisted, and no best as good
  // stands.
  spec wins =
    (old @game).refusal(action) is none and forecast.after(old @game, action).ending == :crowned
  spec sets_best = wins
    and not before.flight.is_assisted
    and if before.best is some(best) { is_better(before.flight.moves + [action], best) }
  claim if sets_best {
    @logbook().best == @logbook().flight.moves
  } else {
    @logbook().best == before.best
  }

  claim if wins { @is_new_best == sets_best }

  if @game.refusal(action) is some(refusal) {
    @rebuff = :refused(refusal)
    return
  }

  @rebuff = none
  @logbooks[@level_index].record(action)
  @has_played = true
  @has_changes = true
  @game.play(action)
  if @game.ending == :crowned { @is_new_best = @logbooks[@level_index].record_win() }
}

// After the last bird, none is watched.
pub fn App.watch_next(edit self) {
  next = if @watched is some(index) { index + 1 } else { 0 }
  @watched = if next < @game.birds.size { next } else { none }
}

pub fn App.is_demonstrating(self) -> Bool { @mode is :demonstrating(_) }

fn App.demonstrate(edit self, take flight: List<Action>, is_best: Bool) {
  proved require if is_best { @logbook().best == flight }

  @game = @level().start()
  @mode = :demonstrating(Demonstration { flight, is_best })
  @rebuff = none
}

pub fn App.show_route(edit self) {
  claim keeps_everything(old self, self) and @level_index == old @level_index
  claim @mode is :demonstrating(shown) and not shown.is_best

  @demonstrate(route.actions(@level().route), is_best: false)
}

pub fn App.show_best(edit self) {
  claim keeps_everything(old self, self) and @level_index == old @level_index

  match @logbook().best {
    some(best) => @demonstrate(best, is_best: true)
    none => @rebuff = :no_best
  }
}

pub fn App.can_take_over(self) -> Bool {
  @mode is :demonstrating(shown) and shown.turn > 0 and @game.ending is none
}

// Makes the turns that have been shown into the player's flight.
pub fn App.take_over(edit self) {
  proved require @can_take_over()

  // The player gets just what was on show, and no turn passes.
  claim identical(@game, old @game) and @turn() == (old self).turn() and not @is_demonstrating()
  claim if old @mode is :demonstrating(shown) {
    @logbook().flight.moves == shown.flight[..shown.turn]
      and @logbook().flight.is_assisted == not shown.is_best
  }

  // No flight is lost.
  spec before = (old self).logbook()
  claim stays_in_sky(old self, self)
  claim @logbook().given_up
    == if before.flight.moves.is_empty() {
      before.given_up
    } else {
      before.given_up + [before.flight]
    }

  :demonstrating(shown) = @mode else panic("there's no demonstration to take over")
  var logbook = copy @logbook()
  logbook.take_over(Flight { moves: shown.flight[..shown.turn], is_assisted: not shown.is_best })
  @has_played = true
  @resume(@level_index, logbook)
}

pub fn App.tick(edit self) {
  claim keeps_everything(old self, self) and @level_index == old @level_index

  // Outside a demonstration, the sky never moves by itself.
  claim if not (old self).is_demonstrating() { identical(self, App { ..old self, beat: @beat }) }

  @beat += 1
  if edit @mode is :demonstrating(shown) and shown.flight.get(shown.turn) is some(action) {
    if @game.refusal(action) is not none { panic("a demonstration has a move that's refused") }
    @game.play(action)
    shown.turn += 1
  }
}
