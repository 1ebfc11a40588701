// Returns where the first bird of a species is after each turn.
fn path(map: Str, species: Species, turns: Size) -> List<(Int, Int)> {
  sky = Sky(map)
  var flock = from_map(map), spots = List<(Int, Int)>()
  for _ in 0..turns {
    fly(sky, edit flock)
    bird = flock.first_where(found => found.species == species) else panic("no such bird")
    spots.push((bird.at.x, bird.at.y))
  }

  spots
}

fn columns(map: Str, species: Species, turns: Size) -> List<Int> {
  path(map, species, turns).map(((x, _)) => x)
}

test "a pigeon flies to grain, eats, goes home, and gets hungry again" {
  expect columns("p.g", :pigeon, 9) == [1, 2, 2, 2, 1, 0, 0, 0, 1]
}

test "a pigeon picks the nearest grain that it can see" {
  expect columns("g...p..g", :pigeon, 1) == [5]
  expect columns("g...p~.g", :pigeon, 1) == [3]
  expect columns("p.......g", :pigeon, 3) == [0, 0, 0]
}

test "a pigeon won't fly above its ceiling, even for grain" {
  expect path("g\n.\n.\np" + "\n.".repeat(6), :pigeon, 3) == [(0, 7), (0, 7), (0, 7)]
}

test "two pigeons that want the same grain never share a cell" {
  map = "p.g.p"
  var flock = from_map(map)
  for _ in 0..30 {
    fly(Sky(map), edit flock)
    expect flock[0].at != flock[1].at
  }
}
