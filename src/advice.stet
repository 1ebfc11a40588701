// The line under the sky, which says what matters most on this turn.
import ./forecast
import ./game { Action, Game, Refusal }
import ./plumage
import ./route
import ./sky { thin_air }

pub type Tone = calm | chance | danger

// Each offer is a key, and what it would get her.
pub data Advice { tone: Tone, text: Text, offers: List<Text> = [] }

pub fn Advice.line(self) -> Text { ([@text] + @offers).join("  ") }

pub table explain(refusal: Refusal) -> Str {
  :game_over       => "This flight is over."
  :no_wingbeats    => "You have no wingbeats left."
  :edge_of_sky     => "You can't fly that way."
  :already_in_view => "You're in plain view already."
}

pub fn advise(game: Game) -> Advice {
  match game.ending {
    some(:crowned) => Advice {
      tone: :chance,
      text: "The wren goes higher! Press n for the next sky.",
    }
    some(:caught) => Advice {
      tone: :danger,
      text: "The hawk has you. Press u to undo, or r to retry.",
    }
    none => {
      if forecast.after(game, :flap(:up)).ending == :crowned {
        return Advice { tone: :chance, text: "Nobody flies higher than this. Flutter now! [w]" }
      }

      offers = chances(game)
      (tone, text) = if warning(game) is some(threat) {
        (Tone.danger, threat)
      } else {
        (if offers.is_empty() { Tone.calm } else { Tone.chance }, situation(game))
      }

      Advice { tone, text, offers }
    }
  }
}

fn name(game: Game, index: Size) -> Text { plumage.title(game.birds[index].species).lower_ascii() }

fn warning(game: Game) -> Text? {
  if forecast.after(game, :rest).ending == :caught { return "A hawk is about to strike!" }
  if game.wren.carrier() is some(index) {
    turns = game.suspicions[index].limit - game.suspicions[index].count
    if turns > 3 { return none }
    return "The {name(game, index)} will notice you in {turns.with_noun("turn", "turns")}."
  }

  for index, suspicion in game.suspicions {
    if suspicion.count == suspicion.limit { return "The {name(game, index)} shook you off!" }
  }

  // A bird may yet come for her, so this doesn't say that the flight is lost.
  if game.wren.place is :perched and game.wren.wingbeats == 0 and not game.wren.can_recover() {
    return "No wingbeats, and no rest up here. You need a bird, or u to undo."
  }

  none
}

fn situation(game: Game) -> Text {
  air = if game.wren.at.y < thin_air { "." } else { ", in air too thin for rest." }
  match game.wren.place {
    :perched => "Hidden on a perch{air}"
    :aboard(index) => "Hidden on the {name(game, index)}{air}"
    :airborne => "In the open. Flap, or fall."
  }
}

// The moves that end on another bird, and a taunt that would draw a hawk.
fn chances(game: Game) -> List<Text> {
  var found = List<Text>(), reached = List<Size>()
  for letter in "swqeadzcx".chars {
    action = route.action_for(letter) else panic("a move has no letter")
    index = forecast.after(game, action).wren.carrier() else continue
    if index != game.wren.carrier() and not reached.has(index) {
      reached.push(index)
      key: Text = if action is :rest { "space" } else { "{letter}" }
      found.push("[{key}] {name(game, index)}")
    }
  }

  if is_taunt_useful(game) { found.push("[t] lures a hawk") }
  found
}

fn is_taunt_useful(game: Game) -> Bool {
  if game.refusal(:taunt) is not none { return false }
  taunted = forecast.after(game, :taunt)

  // She can only be in the open air after a taunt if her carrier has shaken her off.
  if taunted.wren.place is :airborne { return false }
  taunted.ending is none and divers(taunted) > divers(forecast.after(game, :rest))
}

fn divers(game: Game) -> Int { game.birds.count(bird => bird.aim.want is :stoop) }
