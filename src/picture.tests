import ./screen { Screen }

fn picture_of(map: Str) -> Screen { Screen(draw(Game(map, 3), none, 20, 0)) }

// With the wren at height 15, the picture shows the heights from 8 to 27.
const high_wren = ".w" + "\n.".repeat(6)

test "a bird below the picture is an arrow at its lower edge" {
  screen = picture_of(high_wren + "\n.\n.\np" + "\n.".repeat(6))
  expect screen.heights[19] == 8 and screen.glyphs(0, 8) == "▾p▾"
}

test "an arrow doesn't hide a bird that's in the picture" {
  expect picture_of(high_wren + "\nc\n.\np" + "\n.".repeat(6)).glyphs(0, 8) == "(c)"
}
