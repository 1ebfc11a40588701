// Esc and its question, with no save. src/saving.tests has quitting with one.
import ./headless { NoStalls, Sitting, app_after, frame_of, press, screen_after }
import ./key_timing { KeyTiming }
import ./levels
import ./player { question }

with KeyTiming = NoStalls {}

type Outcome = quits | asks | goes_on

// Types each group of keys, with a second between groups, once the guide is closed.
fn outcome_of(groups: [Str]) -> Outcome {
  var sitting = Sitting(), shown = ""
  for keys in groups { shown = sitting.send(keys, pause: 1s).text() }
  if sitting.session.has_quit() { return :quits }
  if shown.contains(question) { :asks } else { :goes_on }
}

test "Esc quits at once until a turn is played" {
  // The flap into the ground is refused, and a demonstration's turns aren't the player's.
  expect outcome_of([each("", "x", "nrup\t"), "\x1b"]) == :quits
  expect outcome_of(["v", "", "", "s", "\x1b"]) == :quits
}

test "after any turn Esc asks first, wherever that flight is now, and y quits" {
  keys = each("d", "s", "t", "dr", "du", "dn", "dvs", levels.all[0].route.replace(" ", "") + "r")
  expect outcome_of([keys, "\x1b"]) == :asks
  expect outcome_of([keys, "\x1b", each("y", "Y")]) == :quits
  expect outcome_of([keys, "y"]) == :goes_on
}

test "with no save, Esc asks after a takeover" {
  expect outcome_of(["v", "", "", "\r", "\x1b"]) == :asks
}

test "any other key only dismisses the question" {
  // The last four are the up arrow, Shift-Tab, Ctrl-Y and Alt-Y.
  key = each(
    "w",
    " ",
    "u",
    "r",
    "n",
    "v",
    "?",
    "\t",
    "\r",
    "\x1b",
    "\x1b[A",
    "\x1b[Z",
    "\x19",
    "\x1by",
  )
  expect outcome_of(["d", "\x1b", key, "y"]) == :goes_on

  var sitting = Sitting()
  expect sitting.send("d\x1b").text().contains(question)
  expect sitting.send(key).text() == screen_after("d")
}

test "the question waits for an answer" { expect outcome_of(["d", "\x1b", "", "", ""]) == :asks }

test "Esc only closes the guide, the list or a demonstration" {
  expect outcome_of([each("", "d"), each("?", "m", "v"), "\x1b"]) == :goes_on
}

test "the question shows in a window of any size, as far as it has cells" {
  var app = app_after("d")
  press(edit app, :escape)
  rows = each(0, 1, 2, 3, 7, 23, 24, 60)
  for columns in 0..=90 {
    shown = frame_of(app, (columns, rows)).text().words().list().join("")
    expect shown.contains(question.first_bytes(columns * rows).replace(" ", ""))
  }
}

test "in a narrow window the question is broken between words" {
  var sitting = Sitting()
  _ = sitting.send("d")
  sitting.resize((30, 10))
  expect sitting.send("\x1b").text().trim().lines()
    == ["Quit, and lose your flights", "and crowns? [y] quits"]
}
