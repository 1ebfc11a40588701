import ./bird { Want }

// Returns where the first bird of a species is after each turn.
fn path(map: Str, species: Species, turns: Size) -> List<(Int, Int)> {
  sky = Sky(map)
  var flock = from_map(map), spots = List<(Int, Int)>()
  for _ in 0..turns {
    flock = fly(sky, flock)
    bird = flock.first_where(found => found.species == species) else panic("no such bird")
    spots.push((bird.at.x, bird.at.y))
  }

  spots
}

fn columns(map: Str, species: Species, turns: Size) -> List<Int> {
  path(map, species, turns).map(((x, _)) => x)
}

test "a pigeon flies to grain, eats, goes home, and gets hungry again" {
  expect columns("p.g", :pigeon, 9) == [1, 2, 2, 2, 1, 0, 0, 0, 1]
}

test "a pigeon picks the nearest grain that it can see" {
  expect columns("g...p..g", :pigeon, 1) == [5]
  expect columns("g...p~.g", :pigeon, 1) == [3]
  expect columns("p.......g", :pigeon, 3) == [0, 0, 0]
}

test "a pigeon won't fly above its ceiling, even for grain" {
  expect path("g\n.\n.\np" + "\n.".repeat(6), :pigeon, 3) == [(0, 7), (0, 7), (0, 7)]
}

test "two pigeons that want the same grain never share a cell" {
  map = "p.g.p"
  var flock = from_map(map)
  for _ in 0..30 {
    flock = fly(Sky(map), flock)
    expect flock[0].at != flock[1].at
  }
}

test "an eagle glides to rising air, climbs to its top, and goes home to rest" {
  expect path("..T\n.\nE", :eagle, 9)
    == [(1, 0), (2, 0), (2, 1), (2, 2), (0, 0), (0, 0), (0, 0), (0, 0), (1, 0)]
}

test "at the top of one thermal, an eagle moves on to a taller one" {
  expect path("...T\n.T\nE", :eagle, 5) == [(1, 0), (1, 1), (2, 1), (3, 1), (3, 2)]
}

test "an eagle takes the rising air beside it, and not one that's further off" {
  expect path(".T....T\n.\n.....E", :eagle, 3) == [(6, 0), (6, 1), (6, 2)]
}

test "an eagle climbs the nearer thermal, or in a tie the lower, or else the one on the left" {
  (left, right) = (each(1..=9), each(1..=9))
  (left_top, right_top) = each((1, 1), (1, 2), (2, 1))
  rows = [2, 1].map(y => {
    (if left_top == y { "T" } else { "." }).pad_start(10 - left, '.')
      + (if right_top == y { "T" } else { "." }).pad_start(left + right, '.')
  })

  goes_left = if left == right { left_top <= right_top } else { left < right }
  climb = path(rows.join("\n") + "\n.........E", :eagle, 10).first_where(((_, y)) => y == 1)
  expect climb == (if goes_left { 9 - left } else { 9 + right }, 1)
}

test "an eagle doesn't find rising air behind a cloud" {
  expect columns("...T\nE.~", :eagle, 9).all(x => x == 0)
}

test "a crow stays home until it sees a hawk" {
  expect columns("c.....H", :crow, 2) == [0, 0]
  expect columns("c..~.H", :crow, 2) == [0, 0]
  expect columns("c....H", :crow, 2) == [2, 4]
}

test "a hawk with a crow at its tail climbs to its ceiling, beside rising air" {
  route = path("......T" + "\n.".repeat(19) + "\ncH", :hawk, 21)
  expect route[0] == (2, 1) and route[16..].all(spot => spot == (5, 17))
}

test "a hawk that takes fright in rising air hovers beside it, out of the eagle's way" {
  route = path("..T" + "\n.".repeat(19) + "\n.cH", :hawk, 21)
  expect route[16..].all(spot => spot == (1, 17) or spot == (3, 17))
}

test "a crow keeps within a hop of the hawk, up to its own ceiling" {
  crows = path("cH", :crow, 13)
  hawks = path("cH", :hawk, 13)
  for turn in 0..12 { expect hawks[turn].1 - crows[turn].1 <= 1 }
  expect crows[12].1 == 11
}

test "a hawk hunts a pigeon in the open, which bolts for its loft" {
  expect columns("p....g...H", :hawk, 4) == [9, 9, 7, 5]
  expect columns("p....g...H", :pigeon, 5) == [1, 2, 3, 1, 0]
}

// Returns what the first bird wants on each turn. The wren is in view throughout, if she's given.
fn wants(map: Str, turns: Size, wren: Spot? = none) -> List<Want> {
  sky = Sky(map)
  var flock = from_map(map), found = List<Want>()
  for _ in 0..turns {
    flock = fly(sky, flock, wren.map(at => Exposure { at, carrier: none }))
    found.push(flock[0].aim.want)
  }

  found
}

test "a pigeon stays in its loft while a hawk is within 4 cells" {
  expect columns("gp...H", :pigeon, 3) == [1, 1, 1]
  expect columns("gp....H", :pigeon, 1) == [0]
}

test "a hawk that reaches a pigeon misses it, goes home, and sulks there for 6 turns" {
  // The pigeon is held in the open, so that the hawk is tempted on every turn.
  sky = Sky("H")
  prey = Bird { ..Bird(:pigeon, Spot { x: 9, y: 0 }), at: Spot { x: 3, y: 0 } }
  var hawk = Bird(:hawk, Spot { x: 0, y: 0 }), xs = List<Int>()
  for _ in 0..10 {
    hawk = fly(sky, [hawk, prey])[0]
    xs.push(hawk.at.x)
  }

  expect xs == [2, 1, 0, 0, 0, 0, 0, 0, 0, 2]
}

test "a hawk looks for 2 turns where it saw her, and then goes home" {
  sky = Sky("....H")
  var flock = fly(sky, from_map("....H"), Exposure { at: Spot { x: 2, y: 0 }, carrier: none })
  var xs: List<Int> = [flock[0].at.x]
  for _ in 0..4 {
    flock = fly(sky, flock)
    xs.push(flock[0].at.x)
  }

  expect xs == [2, 2, 2, 3, 4]
}

test "a hawk that's fleeing a crow pays her no heed" {
  expect wants("cH", 5, Spot { x: 3, y: 2 }).all(want => want is :escape)
  expect wants(".H", 1, Spot { x: 3, y: 2 }) == [Want.stoop]

  // That holds even once the crow has been left behind.
  fleeing = fly(Sky("cH"), from_map("cH"))[0]
  wren = Exposure { at: Spot { x: 3, y: 2 }, carrier: none }
  expect fly(Sky("cH"), [fleeing], wren)[0].aim.want == :escape
}

test "only a hawk takes any interest in her" {
  map = each("..T\nE", "c", "p.g")
  expect wants(map, 9, Spot { x: 1, y: 1 }) == wants(map, 9)
}

test "birds that are far away don't bend another's flight" {
  near = "..T\n.\n.\nE"
  expect path(near + "............p.g.cH", :eagle, 20) == path(near, :eagle, 20)
}

test "in a flock of any size, every bird flies" {
  count = each(1..=19)
  map = "g".repeat(count) + "\n.\n" + "p".repeat(count)
  expect fly(Sky(map), from_map(map)).map(bird => bird.at.y) == List.filled(count, space.Height(1))
}
