import ./game { Action }
import ./route

test "every sky can be won by its route" {
  level = all[each(0..all.size)]
  var game = level.start()
  for action in route.actions(level.route) {
    expect game.refusal(action) is none
    game.play(action)
  }

  expect game.ending == :crowned
}

test "left alone, the birds start no chase, and an eagle keeps reaching the summit" {
  var game = all[each(0..all.size)].start(), since_summit = 0
  for _ in 0..500 {
    game.play(:rest)
    since_summit = if game.birds.any(bird => bird.at.y == game.sky.summit) {
      0
    } else {
      since_summit + 1
    }

    expect since_summit < 30 and game.birds.all(bird => bird.aim.want is not :mob)
  }
}

test "after the barnyard, each route rides a hawk that a crow has put to flight" {
  level = all[each(1..all.size)]
  var game = level.start(), has_ridden = false
  for action in route.actions(level.route) {
    game.play(action)
    if game.wren.carrier() is some(index) and game.birds[index].aim.want is :escape {
      has_ridden = true
    }
  }

  expect has_ridden
}

test "whatever she does, birds keep apart, under their ceilings and within their speeds" (
  choice: u8,
  head_start: u8,
  actions: List<Action>,
) {
  // Random flaps seldom leave the ground, so they begin partway along the winning route.
  level = all[choice % all.size]
  var game = level.start()
  for action in route.actions(level.route).first_items(head_start % 60) + actions {
    before = copy game.birds
    game.play(action)
    for index, bird in game.birds {
      expect game.birds.count(other => other.at == bird.at) == 1
      expect bird.at.y <= bird.species.ceiling
      expect bird.at.distance(before[index].at) <= bird.aim.want.speed
    }
  }
}

test "a hawk that's chased into the corner by the rookery's loft gets out again" {
  var game = rookery.start()
  keys = "sssssssssweseewssqssssassssqqsacstssaxsssstswqssqsqsed" + "s".repeat(60)
  for action in route.actions(keys) { game.play(action) }
  hawk = game.birds.first_where(bird => bird.species is :hawk) else panic("there's no hawk")
  expect hawk.at == hawk.home
}
