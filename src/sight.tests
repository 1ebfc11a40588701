test "each species sees as far as its range, in every direction, and no further" {
  (species, range) = each((Species.eagle, 9), (:hawk, 7), (:crow, 5), (:pigeon, 7))
  bird = Bird(species, Spot { x: 3, y: 12 })
  sky = Sky(".")
  for y in 0..space.rows {
    for x in 0..space.columns {
      is_in_range = x <= 3 + range and 12 - range <= y <= 12 + range
      expect can_see(sky, bird, Spot { x, y }) == is_in_range
    }
  }
}

test "a cloud casts a shadow, and no other scenery does" {
  sky = Sky("""
    ...^...
    ..~&...
    .|.#...
    p=Yg...
    """)

  bird = Bird(:pigeon, Spot { x: 0, y: 0 })
  var lines = List<Text>()
  for y in reverse 0..6 {
    cells =
      List.filled_by(7, x => if can_see(sky, bird, Spot { x: Column(x), y }) { "." } else { "x" })
    lines.push(cells.join(""))
  }

  expect lines.join("\n") == """
    ....xxx
    ...xxx.
    ...xx..
    ..x....
    .......
    .......
    """
}
