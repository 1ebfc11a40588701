// These tests run the real main on a simulated machine, and hold up the game or its terminal.
import sim
import system { Stdout }
import tasks
import server/scenarios { HostProcess, set_disk_fault, wait }
import ./main
import ./player { begin, press, shown }

shared port Flow = Valve { set_stopped, is_stopped }

type Valve { is_shut: Bool = false }

fn Valve.set_stopped(edit self, is_stopped: Bool) { @is_shut = is_stopped }

fn Valve.is_stopped(self) -> Bool { @is_shut }

// A terminal that takes no output while its flow is stopped.
type FlowControl {}

FlowControl is Stdout {
  forward write, flush

  fn write_unbuffered(self, data: [u8], more_ms: Int) -> Stdout.write_unbuffered {
    while Flow.is_stopped() {
      if tasks.sleep(1ms) is not :woke { return :canceled }
    }

    Stdout.write_unbuffered(data, more_ms)
  }
}

with Flow = Valve {}

fn with_flow_control(scene: fn()) {
  sim.set_max_delay(0ms)  // Each stall is timed to the millisecond.
  scenarios.run(
    () => with Stdout = FlowControl {} { main.main() },
    autostart: false,
    settings: ["HOME=."],
    scene,
  )
}

fn turn_on(screen: Str) -> Int {
  screen.lines()[0].words().last()?.to_int() else panic("no turn is on show")
}

// Returns within a millisecond of that turn's being drawn.
fn catch_turn(game: HostProcess, turn: Int) {
  expect turn_on(shown(game)) < turn
  while turn_on(shown(game)) != turn { wait(1ms) }
}

// Leaves a flight on turn 6, and returns as a demonstration's turn 3 is drawn.
fn watching_turn_3() -> HostProcess {
  game = begin()
  _ = press(game, "dsssssv")
  wait(900ms)
  catch_turn(game, 3)
  game
}

// Waits for things to settle, and returns the turn of the flight that she then has.
fn turn_in_hand(game: HostProcess) -> Int {
  wait(5s)
  screen = shown(game)
  expect not screen.contains("one way to win")
  turn_on(screen)
}

test "while the terminal takes no output, Enter takes no later turn" with scenarios {
  with_flow_control(() => {
    game = watching_turn_3()
    Flow.set_stopped(true)
    wait(3s)
    expect turn_on(press(game, "\r")) == 3
    Flow.set_stopped(false)
    expect turn_in_hand(game) == 6
  })
}

test "in a pause that begins just before a step, Enter takes the turn on show" with scenarios {
  with_flow_control(() => {
    game = watching_turn_3()
    wait(395ms)
    game.signal(:stop)
    expect turn_on(press(game, "\r")) == 3
    game.signal(:cont)
    expect turn_in_hand(game) == 3 and shown(game).contains("Hidden on a perch")
    expect turn_on(press(game, "uuuu")) == 6
  })
}

test "while a slow write keeps turn 0 on the screen, Enter only goes back" with scenarios {
  delay = 1ms * each(190..=200)
  with_flow_control(() => {
    game = begin()
    set_disk_fault(:slow(500ms))
    _ = press(game, "v")
    catch_turn(game, 1)
    wait(delay)
    game.type_text("xaaav")
    wait(800ms)
    expect shown(game).contains("one way to win") and turn_on(press(game, "\r")) == 0
    expect turn_in_hand(game) == 3
  })
}
