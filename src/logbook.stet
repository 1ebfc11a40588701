// What the player has flown in one sky. Nothing in a game is random, so a flight's actions are
// enough to bring it back.
import bytes { Bytes }
import ./game { Action, Game }
import ./score { Score }

pub type Logbook {
  // The flight that's under way.
  pub readonly flight: List<Action> = [],
  // The flights that were given up for a retry, oldest first.
  pub readonly given_up: List<List<Action>> = [],
  // The best of the winning flights, even if it has since been undone.
  pub readonly best: List<Action>? = none,
}

pub Logbook is Bytes

pub fn Logbook.new() -> Logbook { Logbook {} }

pub fn Logbook.record(edit self, action: Action) { @flight.push(action) }

// Returns false on turn 0, where there's nothing to give up.
pub fn Logbook.retry(edit self) -> Bool {
  if @flight.is_empty() { return false }
  @given_up.push(replace(edit @flight, []))
  true
}

// Takes back the last turn, or on turn 0 the last retry. Returns false if there's neither.
pub fn Logbook.undo(edit self) -> Bool {
  if @flight.pop() is not none { return true }
  @flight = @given_up.pop() else return false
  true
}

pub fn Logbook.best_score(self) -> Score? { Score(try @best) }

// Call this when the flight under way has won. Returns whether it's a new best.
pub fn Logbook.record_win(edit self) -> Bool {
  if @best_score() is some(standing) and not Score(@flight).beats(standing) { return false }
  @best = @flight
  true
}

// Whether all of these flights can be flown from `start`, and the best wins.
pub fn Logbook.is_possible(self, start: Game) -> Bool {
  outcome(start, @flight) is not none
    and @given_up.all(flight => outcome(start, flight) is not none)
    and if @best is some(best) {
      outcome(start, best) is some(end) and end.ending == :crowned
    } else {
      true
    }
}

// Returns the game after these actions, or none if one of them is refused.
fn outcome(start: Game, actions: [Action]) -> Game? {
  var now = copy start
  for action in actions {
    if now.refusal(action) is not none { return none }
    now.play(action)
  }

  now
}
