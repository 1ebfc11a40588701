import codec
import random
import sha256
import ./bird { Bird, Species }
import ./flights
import ./flock
import ./game { Action }
import ./route
import ./sky { Sky }
import ./space { Direction, Spot }

test "every sky can be won by its route" {
  level = all[each(0..all.size)]
  var game = level.start()
  for action in route.actions(level.route) {
    expect game.refusal(action) is none
    game.play(action)
  }

  expect game.ending == :crowned
}

expect all.map(level => Int(level.par)) == [34, 32, 36, 50, 51]

test "every par can be reached" {
  index = each(0..all.size)
  flight = route.actions(flights.at_par[index])
  var game = all[index].start()
  for action in flight {
    expect game.refusal(action) is none
    game.play(action)
  }

  expect game.ending == :crowned and flight.size == all[index].par
}

test "left alone, the birds start no chase, and an eagle keeps reaching the summit" {
  var game = all[each(0..all.size)].start(), since_summit = 0
  for _ in 0..500 {
    game.play(:rest)
    since_summit = if game.birds.any(bird => bird.at.y == game.sky.summit) {
      0
    } else {
      since_summit + 1
    }

    expect since_summit < 30 and game.birds.all(bird => bird.aim.want is not :mob)
  }
}

test "after the barnyard, each route rides a hawk that a crow has put to flight" {
  level = all[each(1..all.size)]
  var game = level.start(), has_ridden = false
  for action in route.actions(level.route) {
    game.play(action)
    if game.wren.carrier() is some(index) and game.birds[index].aim.want is :escape {
      has_ridden = true
    }
  }

  expect has_ridden
}

test "whatever she does, birds keep apart, under their ceilings and within their speeds" (
  choice: u8,
  head_start: u8,
  actions: List<Action>,
) {
  // Random flaps seldom leave the ground, so they begin partway along the winning route.
  level = all[choice % all.size]
  var game = level.start()
  for action in route.actions(level.route).first_items(head_start % 60) + actions {
    before = copy game.birds
    game.play(action)
    for index, bird in game.birds {
      expect game.birds.count(other => other.at == bird.at) == 1
      expect bird.at.y <= bird.species.ceiling
      expect bird.at.distance(before[index].at) <= bird.aim.want.speed
    }
  }
}

test "a hawk that's chased into the corner by the rookery's loft gets out again" {
  var game = rookery.start()
  keys = "sssssssssweseewssqssssassssqqsacstssaxsssstswqssqsqsed" + "s".repeat(60)
  for action in route.actions(keys) { game.play(action) }
  hawk = game.birds.first_where(bird => bird.species is :hawk) else panic("there's no hawk")
  expect hawk.at == hawk.home
}

// Whether the hawk gets as high as it can fly, with the birds left to themselves.
fn gets_away(sky: Sky, birds: [Bird], hawk: Size) -> Bool {
  var later = copy birds
  for _ in 0..40 {
    later = flock.fly(sky, later)
    if later[hawk].at.y == Species.hawk.ceiling { return true }
  }

  false
}

test "wherever in a sky the crow catches up with a hawk, the hawk gets away" {
  game = all[each(1..all.size)].start()
  direction = each(Direction.all)
  crow = game.birds.find_where(bird => bird.species is :crow) else panic("there's no crow")
  hawk = game.birds.find_where(bird => bird.species is :hawk) else panic("there's no hawk")
  for x in 0..space.columns {
    for y in 0..=Species.crow.ceiling {
      var birds = copy game.birds
      birds[crow].at = Spot { x, y }
      birds[hawk].at = birds[crow].at.step(direction) else continue
      if Set.of(birds.map(bird => bird.at)).size < birds.size { continue }
      expect gets_away(game.sky, birds, hawk)
    }
  }
}

test "a crow and a pigeon in its loft can't pin a hawk, wherever the rising air is" {
  sky = Sky(".".repeat(each(0, 1, 2, 9, 16, 17, 18)) + "T" + "\n.".repeat(20))
  hawk = Bird(:hawk, Spot { x: each(0, 1, 2, 9, 16, 17, 18), y: 3 })
  neighbors = Direction.all.filter_map(direction => hawk.at.step(direction))
  for crow in neighbors {
    for loft in neighbors.filter(spot => spot != crow) {
      expect gets_away(sky, [hawk, Bird(:crow, crow), Bird(:pigeon, loft)], 0)
    }
  }
}

expect all.map(level => Int(level.start().wren.wingbeats)) == [3, 4, 4, 3, 4]

// Sums up every turn of a sky's route, and of some random moves from each of those turns.
fn fingerprint(level: Level) -> Text {
  var hash = sha256.Sha256.new(), rng = random.new(1), on_route = level.start()
  moves = route.actions("qweadzxc sss t")
  for step in route.actions(level.route) {
    var game = copy on_route
    for _ in 0..30 {
      counts = game.suspicions.map(suspicion => (suspicion.count, suspicion.is_wary))
      hash.add("{game.wren} {game.birds} {counts} {game.ending == :caught}\n")
      game.play(moves[rng.below(moves.size)])
    }

    on_route.play(step)
  }

  codec.hex(hash.digest()[..4])
}

// These change only if a map, a route or a rule of flight does.
test "the same moves give the same flights as they always have" {
  expect all.map(level => fingerprint(level))
    == ["8d676c4a", "bf6e012b", "d57309e1", "2a43d39c", "8365d5df"]
}
