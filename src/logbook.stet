// What the player has flown in one sky. Nothing in a game is random, so a flight's actions are
// enough to bring it back.
import bytes { Bytes }
import ./forecast
import ./game { Action, Game }
import ./score { Score }

// A flight is assisted if its first moves are the sky's route, which the player took over.
pub data Flight { moves: List<Action> = [], is_assisted: Bool = false }

pub Flight is Bytes

pub type Logbook {
  // The flight that's under way.
  pub readonly flight: Flight = Flight {},
  // The flights that were given up for a retry or a takeover, oldest first.
  pub readonly given_up: List<Flight> = [],
  // The best of the unassisted wins, even if it has since been undone.
  pub readonly best: List<Action>? = none,
}

pub Logbook is Bytes {
  version = 2
  fn upgrade(take saved: LogbookV1) -> Logbook {
    claim result.flight.moves == (old saved).flight and result.best == (old saved).best
    claim result.given_up.map(flight => flight.moves) == (old saved).given_up
    claim not result.flight.is_assisted
      and every flight in result.given_up { not flight.is_assisted }

    Logbook {
      flight: Flight { moves: saved.flight },
      given_up: saved.given_up.map(moves => Flight { moves }),
      best: saved.best,
    }
  }
}

// A logbook as it was saved before a demonstration could be taken over.
data LogbookV1 {
  flight: List<Action> = [],
  given_up: List<List<Action>> = [],
  best: List<Action>? = none,
}

pub LogbookV1 is Bytes

pub fn Logbook.new() -> Logbook { Logbook {} }

pub fn Logbook.record(edit self, action: Action) { @flight.moves.push(action) }

// Sets the flight aside, where undo can bring it back, and leaves a new one on turn 0. Returns
// false if it's on turn 0 already, where there's nothing to give up.
pub fn Logbook.give_up(edit self) -> Bool {
  if @flight.moves.is_empty() { return false }
  @given_up.push(replace(edit @flight, Flight {}))
  true
}

pub fn Logbook.take_over(edit self, take flight: Flight) {
  _ = @give_up()
  @flight = flight
}

// Takes back the last turn, or on turn 0 brings back the last flight that was given up. Returns
// false if there's neither.
pub fn Logbook.undo(edit self) -> Bool {
  if @flight.moves.pop() is not none {
    if @flight.moves.is_empty() { @flight.is_assisted = false }
    return true
  }

  @flight = @given_up.pop() else return false
  true
}

pub fn Logbook.best_score(self) -> Score? { Score(try @best) }

// Call this when the flight under way has won. Returns whether it's a new best.
pub fn Logbook.record_win(edit self) -> Bool {
  if @flight.is_assisted { return false }
  if @best_score() is some(standing) and not Score(@flight.moves).beats(standing) { return false }
  @best = @flight.moves
  true
}

pub spec fn flown(start: Game, actions: [Action]) -> Game {
  last = actions.last() else return start
  forecast.after(flown(start, actions[..actions.size - 1]), last)
}

// Whether each action takes a turn, since none is refused.
pub spec fn is_legal(start: Game, actions: [Action]) -> Bool {
  last = actions.last() else return true
  earlier = actions[..actions.size - 1]
  is_legal(start, earlier) and flown(start, earlier).refusal(last) is none
}

// Whether all of these flights can be flown from `start`, and the best wins.
pub spec fn is_sound(start: Game, logbook: Logbook) -> Bool {
  is_legal(start, logbook.flight.moves)
    and (every flight in logbook.given_up { is_legal(start, flight.moves) })
    and if logbook.best is some(best) {
      is_legal(start, best) and flown(start, best).ending == :crowned
    }
}

pub fn Logbook.is_possible(self, start: Game) -> Bool {
  claim result == is_sound(start, self)

  outcome(start, @flight.moves) is not none
    and @given_up.all(flight => outcome(start, flight.moves) is not none)
    and if @best is some(best) {
      outcome(start, best) is some(end) and end.ending == :crowned
    } else {
      true
    }
}

// Returns the game that the flight under way has reached.
pub fn Logbook.game(self, start: Game) -> Game {
  proved require is_legal(start, @flight.moves)
  claim never panics
  claim identical(result, flown(start, @flight.moves))

  outcome(start, @flight.moves) else panic("a flight has a move that's refused")
}

// Returns the game after these actions, or none if one of them is refused.
fn outcome(start: Game, actions: [Action]) -> Game? {
  claim (result is not none) == is_legal(start, actions)
  claim if result is some(end) { identical(end, flown(start, actions)) }

  var now = copy start
  for done, action in actions {
    invariant identical(now, flown(start, actions[..done])) and is_legal(start, actions[..done])

    proof begins_legally(start, actions, done + 1)
    if now.refusal(action) is not none { return none }
    now.play(action)
  }

  now
}

proof fn begins_legally(start: Game, actions: [Action], count: Int) {
  require 0 <= count <= actions.size
  claim if is_legal(start, actions) { is_legal(start, actions[..count]) }

  if count < actions.size { begins_legally(start, actions[..actions.size - 1], count) }
}
