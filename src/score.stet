// How good a winning flight is.
import ./game { Action }

pub data Score { turns: Size, flaps: Size }

pub fn Score.new(flight: [Action]) -> Score {
  Score { turns: flight.size, flaps: flight.count(action => action is :flap(_)) }
}

// In a full tie, neither beats the other.
pub fn Score.beats(self, other: Score) -> Bool {
  @turns < other.turns or (@turns == other.turns and @flaps < other.flaps)
}

pub fn Score.earns_star(self, par: Size) -> Bool { @turns <= par }

pub Score is Shown {
  fn text(self) -> Text {
    "{@turns.with_noun("turn", "turns")}, {@flaps.with_noun("flap", "flaps")}"
  }
}

expect "{Score([:rest, :flap(:up), :taunt])}" == "3 turns, 1 flap"
expect Score { turns: 33, flaps: 9 }.beats(Score { turns: 34, flaps: 5 })
expect Score { turns: 34, flaps: 5 }.beats(Score { turns: 34, flaps: 9 })
expect not Score { turns: 34, flaps: 5 }.beats(Score { turns: 34, flaps: 5 })
expect not Score { turns: 35, flaps: 1 }.beats(Score { turns: 34, flaps: 5 })
expect [33, 34, 35].map(turns => Score { turns, flaps: 9 }.earns_star(34)) == [true, true, false]
