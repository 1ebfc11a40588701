// Returns the three characters of a cell, in a picture that's 20 rows tall.
fn drawn(map: Str, x: Int, row: Int) -> Text {
  line = draw(Game(map, 3), none, 20, 0).text().lines()[row].char_list()
  var glyphs = ""
  for char in line[3 + 3 * x..6 + 3 * x] { glyphs.push_char(char) }
  glyphs
}

// With the wren at height 15, the picture shows the heights from 8 to 27.
const high_wren = ".w" + "\n.".repeat(6)

test "a bird below the picture is an arrow at its lower edge" {
  expect drawn(high_wren + "\n.\n.\np" + "\n.".repeat(6), 0, 19) == "▾p▾"
}

test "an arrow doesn't hide a bird that's in the picture" {
  expect drawn(high_wren + "\nc\n.\np" + "\n.".repeat(6), 0, 19) == "(c)"
}
