// Returns where the first bird of a species is after each turn.
fn path(map: Str, species: Species, turns: Size) -> List<(Int, Int)> {
  sky = Sky(map)
  var flock = from_map(map), spots = List<(Int, Int)>()
  for _ in 0..turns {
    flock = fly(sky, flock)
    bird = flock.first_where(found => found.species == species) else panic("no such bird")
    spots.push((bird.at.x, bird.at.y))
  }

  spots
}

fn columns(map: Str, species: Species, turns: Size) -> List<Int> {
  path(map, species, turns).map(((x, _)) => x)
}

test "a pigeon flies to grain, eats, goes home, and gets hungry again" {
  expect columns("p.g", :pigeon, 9) == [1, 2, 2, 2, 1, 0, 0, 0, 1]
}

test "a pigeon picks the nearest grain that it can see" {
  expect columns("g...p..g", :pigeon, 1) == [5]
  expect columns("g...p~.g", :pigeon, 1) == [3]
  expect columns("p.......g", :pigeon, 3) == [0, 0, 0]
}

test "a pigeon won't fly above its ceiling, even for grain" {
  expect path("g\n.\n.\np" + "\n.".repeat(6), :pigeon, 3) == [(0, 7), (0, 7), (0, 7)]
}

test "two pigeons that want the same grain never share a cell" {
  map = "p.g.p"
  var flock = from_map(map)
  for _ in 0..30 {
    flock = fly(Sky(map), flock)
    expect flock[0].at != flock[1].at
  }
}

test "an eagle glides to rising air, climbs to its top, and goes home to rest" {
  expect path("..T\n.\nE", :eagle, 9)
    == [(1, 0), (2, 0), (2, 1), (2, 2), (0, 0), (0, 0), (0, 0), (0, 0), (1, 0)]
}

test "at the top of one thermal, an eagle moves on to a taller one" {
  expect path("...T\n.T\nE", :eagle, 5) == [(1, 0), (1, 1), (2, 1), (3, 1), (3, 2)]
}

test "an eagle doesn't find rising air behind a cloud" {
  expect columns("...T\nE.~", :eagle, 9).all(x => x == 0)
}

test "a crow stays home until it sees a hawk" {
  expect columns("c.....H", :crow, 2) == [0, 0]
  expect columns("c..~.H", :crow, 2) == [0, 0]
  expect columns("c....H", :crow, 2) == [2, 4]
}

test "a hawk with a crow at its tail climbs to its ceiling, beside rising air" {
  route = path("......T" + "\n.".repeat(19) + "\ncH", :hawk, 21)
  expect route[0] == (2, 1) and route[16..].all(spot => spot == (5, 17))
}

test "a crow keeps within a hop of the hawk, up to its own ceiling" {
  crows = path("cH", :crow, 13)
  hawks = path("cH", :hawk, 13)
  for turn in 0..12 { expect hawks[turn].1 - crows[turn].1 <= 1 }
  expect crows[12].1 == 11
}

test "a hawk hunts a pigeon in the open, which bolts for its loft" {
  expect columns("p....g...H", :hawk, 4) == [9, 9, 7, 5]
  expect columns("p....g...H", :pigeon, 5) == [1, 2, 3, 1, 0]
}
