// Starts the game on a simulated machine, types at it, and reads its screen.
import extra/tui
import server/scenarios { HostProcess, start_command, wait }
import ./screen { listed_skies }

pub const escape = "\x1b"
pub const question = "Quit, and lose your flights and crowns? [y] quits"

pub fn shown(game: HostProcess) -> Text {
  var pane = tui.Pane.new(80, 24, 0)

  // Nothing from before the screen was last cleared is on it, and playing all that would be slow.
  output = game.terminal_output()
  for part in output.split_text("\x1b[2J").list().last_items(1) { _ = pane.push(part.bytes) }
  pane.frame(0).text()
}

// Types the keys, and returns the screen before there's been time for a save.
pub fn press(game: HostProcess, keys: Str) -> Text {
  game.type_text(keys)
  wait(80ms)
  shown(game)
}

pub fn launch(arguments: Str = "") -> HostProcess {
  game = start_command(arguments, has_terminal: true)
  wait(100ms)
  game
}

// Starts the game with no save, and closes the guide.
pub fn begin(arguments: Str = "") -> HostProcess {
  game = launch(arguments)
  expect shown(game).contains("Press any key to fly.")
  _ = press(game, "\r")
  game
}

pub fn quit(game: HostProcess) {
  _ = press(game, escape)
  expect game.wait_for_exit(100ms) == 0
}

pub fn barnyard_row(arguments: Str = "") -> Text { listed_skies(shown(launch(arguments)))[0] }

// Waits for a demonstration to show that turn.
pub fn wait_for_turn(game: HostProcess, turn: Int) {
  wait(400ms * (turn - 1))
  if not shown(game).contains("Turn {turn}\n") { wait(400ms) }
  expect shown(game).contains("Turn {turn}\n")
}
