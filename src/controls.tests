// Which key makes which move, and what's said when a key does nothing.
import ./headless { NoStalls, Sitting, app_after, screen_after, screen_of, status_line, type_keys }

with KeyTiming = NoStalls {}

test "each key flaps in its direction from the middle of its block" {
  // The letters, the digits, and the number pad with Num Lock off, each laid out as on a keyboard.
  block = each(
    ["q", "w", "e", "a", "s", "d", "z", "x", "c"],
    ["7", "8", "9", "4", "5", "6", "1", "2", "3"],
    ["\x1b[H", "\x1b[A", "\x1b[5~", "\x1b[D", " ", "\x1b[C", "\x1b[F", "\x1b[B", "\x1b[6~"],
  )

  for index, key in block {
    // One flap up leaves her in the open at (3, 1), with room on every side.
    var sitting = Sitting()
    _ = sitting.send("w" + key)
    wren = sitting.app.game.wren
    expect (wren.at.x, wren.at.y, wren.wingbeats)
      == if index == 4 { (3, 0, 2) } else { (2 + index % 3, 2 - index / 3, 1) }
  }
}

test "letters, digits and arrows fly alike" {
  expect screen_after(each("8", "\x1b[A")) == screen_after("w")
}

test "0 taunts as t does, and Backspace undoes as u does" {
  expect app_after("0").logbook().flight.moves == [Action.taunt]
    and app_after("t").logbook().flight.moves == [Action.taunt]
  expect screen_after("dw\x7f") == screen_after("d")
}

test "Caps Lock changes nothing" { expect screen_after("DW") == screen_after("dw") }

test "a flap that's refused says why" { expect screen_after("wwww").contains("no wingbeats left") }

test "the line says why the last key did nothing, until a move or an undo" {
  var app = app_after("")
  for (keys, line, turn) in [
    ("x", "You can't fly that way.", 0),
    ("b", "No win here yet.", 0),
    ("\t", "No win here yet.", 0),
    ("mm", "No win here yet.", 0),
    ("?s", "No win here yet.", 0),
    ("x", "You can't fly that way.", 0),
    ("wt", "You're in plain view already.", 1),
    ("b", "No win here yet.", 1),
    ("u", "Hidden on a perch.", 0),
  ] {
    type_keys(edit app, keys)
    expect status_line(app) == line and screen_of(app).header.ends_with("Turn {turn}")
  }
}
