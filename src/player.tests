// Starts the game on a simulated machine, types at it, and reads its screen.
import sim
import system { Stdout }
import tasks
import extra/tui
import server/scenarios { HostProcess, start_command, wait }
import ./main
import ./screen { listed_skies }

pub const escape = "\x1b"
pub const question = "Quit, and lose your flights and crowns? [y] quits"

// Lets a test stop and start the output of the game's terminal.
pub shared port Flow = Valve { set_stopped, is_stopped }

pub data Valve { is_shut: Bool = false }

pub fn Valve.set_stopped(edit self, is_stopped: Bool) { @is_shut = is_stopped }

pub fn Valve.is_stopped(self) -> Bool { @is_shut }

// A terminal that takes no output while its flow is stopped.
type FlowControl {}

FlowControl is Stdout {
  forward write, flush

  fn write_unbuffered(self, data: [u8], more_ms: Int) -> Stdout.write_unbuffered {
    while Flow.is_stopped() {
      if tasks.sleep(1ms) is not :woke { return :canceled }
    }

    Stdout.write_unbuffered(data, more_ms)
  }
}

// Runs the scene on a machine that has the game, and a home folder with no save in it. The
// machine resumes tasks a little late unless it's punctual, which exactly timed stalls need.
pub fn at_home(is_punctual: Bool = false, scene: fn()) {
  if is_punctual { sim.set_max_delay(0ms) }
  scenarios.run(
    () => with Stdout = FlowControl {} { main.main() },
    autostart: false,
    settings: ["HOME=home"],
    files: [("home/other", "")],
    scene,
  )
}

pub fn shown(game: HostProcess) -> Text {
  var pane = tui.Pane.new(80, 24, 0)

  // Nothing from before the screen was last cleared is on it, and playing all that would be slow.
  output = game.terminal_output()
  for part in output.split_text("\x1b[2J").list().last_items(1) { _ = pane.push(part.bytes) }
  pane.frame(0).text()
}

// Types the keys, and returns the screen before there's been time for a save.
pub fn press(game: HostProcess, keys: Str) -> Text {
  game.type_text(keys)
  wait(80ms)
  shown(game)
}

pub fn launch(arguments: Str = "") -> HostProcess {
  game = start_command(arguments, has_terminal: true)
  wait(100ms)
  game
}

// Starts the game with no save, and closes the guide.
pub fn begin(arguments: Str = "") -> HostProcess {
  game = launch(arguments)
  expect shown(game).contains("Press any key to fly.")
  _ = press(game, "\r")
  game
}

pub fn quit(game: HostProcess) {
  _ = press(game, escape)
  expect game.wait_for_exit(100ms) == 0
}

pub fn barnyard_row(arguments: Str = "") -> Text { listed_skies(shown(launch(arguments)))[0] }

pub fn turn_on(screen: Str) -> Int {
  screen.lines()[0].words().last()?.to_int() else panic("no turn is on show")
}

// Returns within a millisecond of a demonstration's drawing that turn.
pub fn wait_for_turn(game: HostProcess, turn: Int) {
  steps = turn - turn_on(shown(game))
  expect steps > 0

  // Watching is slow, so this sleeps through all but the last step.
  wait(400ms * (steps - 1))
  expect turn_on(shown(game)) < turn
  for _ in 0..400 {
    written = game.terminal_output().size
    wait(1ms)
    if game.terminal_output().size > written and turn_on(shown(game)) == turn { return }
  }

  panic("turn {turn} wasn't drawn on time")
}
