import random
import ./levels

const needs_a_bird = "No wingbeats, and no rest up here. You need a bird, or u to undo."

fn said(map: Str, letters: Str) -> Text {
  var game = Game(map, 3)
  for action in route.actions(letters) { game.play(action) }
  advise(game).line()
}

expect said("w", "") == "Hidden on a perch."
expect said("w", "w") == "In the open. Flap, or fall."
expect said("wp", "") == "Hidden on a perch.  [d] pigeon"
expect said("w.....H", "") == "Hidden on a perch.  [t] lures a hawk"
expect said("wH" + "\n.".repeat(10), "d") == "Hidden on the hawk, in air too thin for rest."
expect said("wp", "d sssss sssss") == "The pigeon will notice you in 1 turn."
expect said("wp", "d sssss sssss s") == "The pigeon shook you off!"
expect said("w.....H", "ww").starts_with("A hawk is about to strike!")
expect said("..T\n.\n.\n.\n.\nwE", "d sssss").contains("Flutter now!")

expect said("p.w.g", "s") == "Hidden on a perch.  [space] pigeon"
expect said("=\n.\n.\nw" + "\n.".repeat(7), "www") == needs_a_bird

test "it doesn't suggest a taunt that would get her caught" {
  expect not said("w.H", "").contains("[t]")
}

test "the warning counts down the last 3 turns, and the news of her fall lasts for one" {
  expect said("wp", "d" + "s".repeat(7)) == "Hidden on the pigeon."
  expect said("wp", "d" + "s".repeat(8)) == "The pigeon will notice you in 3 turns."
  expect said("wp", "d" + "s".repeat(12)) == "Hidden on a perch."
}

test "she needs no bird on a perch where she can rest" {
  expect said("=\n.\n.\nw", "www") == "Hidden on a perch."
}

test "a bird in any cell beside her is offered, with the key that reaches it" {
  (map, key) = each(
    ("p..\n.w.\n...", "q"),
    (".p.\n.w.\n...", "w"),
    ("..p\n.w.\n...", "e"),
    ("...\npw.\n...", "a"),
    ("...\n.wp\n...", "d"),
    ("...\n.w.\np..", "z"),
    ("...\n.w.\n..p", "c"),
  )

  expect said(map, "").ends_with("  [{key}] pigeon")
}

test "a bird just below her perch is offered too" {
  expect said("w=\n.p", "d") == "Hidden on a perch.  [x] pigeon"
}

// Checks the advice against what the rules let her do, and returns whether she needs a bird.
fn check_outlook(game: Game) -> Bool {
  text = advise(game).text
  expect text.contains("retry") == (game.ending == :caught)

  is_stuck = game.ending is none
    and game.wren.place is :perched
    and game.refusal(:flap(:up)) == :no_wingbeats
    and forecast.after(game, :rest).wren.wingbeats == 0
  has_other_warning = text.contains("about to strike") or text.contains("shook you off")
  expect (text == needs_a_bird) == (is_stuck and not has_other_warning)
  is_stuck
}

// Makes short random flights in every sky, and visits each turn of them. Random moves seldom leave
// the ground, so a dozen begin at each turn of the route. One ends early if `visit` returns false.
fn wander(seed: Int, letters: Str, visit: fn(Game) -> Bool) {
  var rng = random.new(seed)
  moves = route.actions(letters)
  for start in games_along_routes().flat_map(game => List.filled(12, game)) {
    var game = copy start
    for _ in 0..12 {
      if not visit(game) { break }
      game.play(moves[rng.below(moves.size)])
    }
  }
}

fn games_along_routes() -> List<Game> {
  var games = List<Game>()
  for level in levels.all {
    var game = level.start()
    for step in route.actions(level.route) {
      game.play(step)
      games.push(game)
    }
  }

  games
}

test "she's told to retry only once she's caught, and that she needs a bird just when she does" {
  var turns_stuck = 0
  wander(seed: 1, letters: "qweadzxc sss t", game => {
    if check_outlook(game) { turns_stuck += 1 }
    true
  })

  expect turns_stuck > 100
}

fn flown_in(level: Size, letters: Str) -> Game {
  var game = levels.all[level].start()
  for action in route.actions(letters) { game.play(action) }
  game
}

test "in the gorge, a taunt that would drop her into the open air isn't offered" {
  game = flown_in(3, "wasssqqqssttteztsttscq")
  expect advise(game).line() == "The hawk will notice you in 2 turns."
  expect advise(forecast.after(game, :taunt)).line() == "A hawk is about to strike!"
}

test "in the rookery, a taunt that would drop her on a perch is offered" {
  expect advise(flown_in(1, "sssssssswesttteddsssss")).line()
    == "The crow will notice you in 3 turns.  [t] lures a hawk"
}

// Goes by what's on show before the taunt: her carrier's count, and where it's about to fly.
fn would_drop_in_open(game: Game) -> Bool {
  index = game.wren.carrier() else return false
  suspicion = game.suspicions[index]
  suspicion.count + 3 >= suspicion.limit
    and not game.sky.is_perch(forecast.after(game, :taunt).birds[index].at)
}

test "a taunt that lures a hawk is offered unless it gets her caught or dropped in the open" {
  var offered = 0, dropped_on_perch = 0, dropped_in_open = 0
  wander(seed: 2, letters: "qweadzxc ssssss tt", game => {
    taunted = forecast.after(game, :taunt)
    is_lure = game.refusal(:taunt) is none
      and taunted.ending is none
      and divers(taunted) > divers(forecast.after(game, :rest))

    // On the turn that she can win, that's all that she's told.
    advice = advise(game)
    if advice.text.contains("Flutter now!") { return false }

    is_offered = advice.offers.has("[t] lures a hawk")
    expect is_offered == (is_lure and not would_drop_in_open(game))
    if is_offered { offered += 1 } else if is_lure { dropped_in_open += 1 }
    if is_offered and game.wren.place is :aboard(_) and taunted.wren.place is :perched {
      dropped_on_perch += 1
    }

    true
  })

  expect offered > 100 and dropped_in_open > 10 and dropped_on_perch > 0
}
