// These tests run the real main on a simulated machine, and hold up the game or its terminal, or
// shrink its window.
import extra/tui
import server/scenarios { HostProcess, set_disk_fault, start_command, wait }
import ./player {
  Flow, Valve, at_home, barnyard_row, begin, escape, press, question, quit, shown, turn_on,
  wait_for_turn,
}

with Flow = Valve {}

// Plays those moves, and returns as a demonstration's turn 3 is drawn.
fn watching_turn_3(moves: Str = "dsssss") -> HostProcess {
  game = begin()
  _ = press(game, "{moves}v")
  wait_for_turn(game, 3)
  game
}

// Waits for things to settle, and returns the turn of the flight that she then has.
fn turn_in_hand(game: HostProcess) -> Int {
  wait(5s)
  screen = shown(game)
  expect not screen.contains("one way to win")
  turn_on(screen)
}

test "Enter takes the turn that was last drawn, even just as a beat falls due" with scenarios {
  delay = 1ms * each(388..=401)
  at_home(() => {
    game = begin()
    _ = press(game, "v")
    wait_for_turn(game, 1)
    wait(delay)
    taken = press(game, "\r").lines()[0]

    // Finds the last frame that offered a takeover. Each frame ends with this control sequence.
    var pane = tui.Pane.new(80, 24, 0), offered = ""
    for frame in game.terminal_output().split_text("\x1b[?2026l") {
      _ = pane.push(frame.bytes)
      screen = pane.frame(0).text()
      if screen.contains("Enter takes over") { offered = screen.lines()[0] }
    }

    expect taken == offered
  })
}

test "an Enter that's pressed while the game is held up takes the turn on show" with scenarios {
  pause = each(0s, 1s)
  at_home(() => {
    game = begin()
    _ = press(game, "v")
    wait_for_turn(game, 3)
    wait(250ms)  // This is well between two steps.
    game.signal(:stop)
    wait(pause)
    expect press(game, "\r").contains("Turn 3\n")
    wait(1s)
    game.signal(:cont)
    wait(1s)
    expect shown(game).lines()[0].ends_with("Turn 3")
  })
}

test "while the terminal takes no output, Enter takes no later turn" with scenarios {
  at_home(is_punctual: true, () => {
    game = watching_turn_3()
    Flow.set_stopped(true)
    wait(3s)
    expect turn_on(press(game, "\r")) == 3
    Flow.set_stopped(false)
    expect turn_in_hand(game) == 6
  })
}

test "in a pause that begins just before a step, Enter takes no later turn" with scenarios {
  at_home(is_punctual: true, () => {
    game = watching_turn_3()
    wait(395ms)
    game.signal(:stop)
    expect turn_on(press(game, "\r")) == 3
    game.signal(:cont)

    // She has turn 3, with her own flight behind it, or is back in her own flight.
    if turn_in_hand(game) == 3 { _ = press(game, "uuuu") }
    expect turn_in_hand(game) == 6
  })
}

test "while a slow write keeps turn 0 on the screen, Enter only goes back" with scenarios {
  // The write begins 200 ms later, between the next beat and its step.
  delay = 1ms * each(190..200)
  at_home(is_punctual: true, () => {
    game = begin()
    set_disk_fault(:slow(500ms))
    _ = press(game, "v")
    wait_for_turn(game, 1)
    wait(delay)
    game.type_text("xaaav")
    wait(800ms)
    expect shown(game).contains("one way to win") and turn_on(press(game, "\r")) == 0
    expect turn_in_hand(game) == 3
  })
}

type Stall = output | pause | disk

fn set_stalled(game: HostProcess, stall: Stall, is_stalled: Bool) {
  match stall {
    :output => Flow.set_stopped(is_stalled)
    :pause => game.signal(if is_stalled { :stop } else { :cont })
    :disk => {
      set_disk_fault(if is_stalled { :slow(500ms) } else { :ok }, optional: true)

      // A demonstration is only under way during a write if it began just after a change.
      if is_stalled { game.type_text("xsuv") }
    }
  }
}

test "whenever a stall comes, Enter takes the turn on show or else goes back" with scenarios {
  stall = each(Stall.all)

  // A step comes 400 ms after the last one, and a write 200 ms after a change.
  start = 1ms * each(0, 185, 195, 205, 385, 395, 399, 401)

  // Both times are from the stall's start.
  (enter, end) = each((30ms, 60ms), (30ms, 450ms), (420ms, 450ms), (900ms, 3s))
  at_home(is_punctual: true, () => {
    // No demonstration gets as far as turn 40.
    game = watching_turn_3("s".repeat(40))
    wait(start)
    set_stalled(game, stall, true)
    wait(enter)
    on_show = turn_on(shown(game))
    game.type_text("\r")
    wait(end - enter)
    set_stalled(game, stall, false)
    taken = turn_in_hand(game)
    expect taken == 40 or taken == on_show
  })
}

test "once a stall is over, Enter takes over again" with scenarios {
  stall = each(Stall.all)
  start = 1ms * each(0, 195, 395)
  at_home(is_punctual: true, () => {
    game = watching_turn_3("s".repeat(40))
    wait(start)
    set_stalled(game, stall, true)
    wait(1250ms)
    set_stalled(game, stall, false)
    wait(50ms)
    on_show = turn_on(shown(game))
    game.type_text("\r")
    expect turn_in_hand(game) == on_show
  })
}

// Resizes the window, and returns the screen once there's been time to draw it.
fn resized(game: HostProcess, columns: Int, rows: Int) -> Text {
  game.resize(columns, rows)
  wait(50ms)
  shown(game)
}

test "in a window that's too small a demonstration stands still, and then goes on" with scenarios {
  at_home(is_punctual: true, () => {
    game = watching_turn_3()
    expect resized(game, 60, 20).contains("Enlarge the window.")
    wait(2s)
    _ = press(game, "\rsss")
    back = resized(game, 80, 24)
    expect back.contains("one way to win") and turn_on(back) == 3
    wait(300ms)
    expect turn_on(shown(game)) == 3
    wait(100ms)
    expect turn_on(shown(game)) == 4
  })
}

test "in a window that's too small, keys leave her flight alone and Esc quits" with scenarios {
  at_home(is_punctual: true, () => {
    game = begin()
    _ = press(game, "dsssss")
    _ = resized(game, 60, 20)
    _ = press(game, "wurnm")
    back = resized(game, 80, 24)
    expect ["The Barnyard", "Turn 6\n", "◆◆◆", "[space] pigeon"].all(text => back.contains(text))

    _ = resized(game, 60, 20)
    quit(game)
    expect barnyard_row().ends_with("Turn 6")
  })
}

test "in a window that's too small, Esc, its answer and keys with Ctrl still work" with scenarios {
  (last, exit_code) = each(("y", 0), ("\x03", 130))
  at_home(is_punctual: true, () => {
    game = begin("--no-save")
    _ = press(game, "dv")
    _ = resized(game, 60, 20)

    // The first Esc leaves the demonstration.
    expect press(game, escape).contains("Enlarge") and press(game, escape).contains(question)
    expect press(game, "s").contains("Enlarge")

    drawn = game.terminal_output().count("Enlarge")
    _ = press(game, "\x0c")
    expect game.terminal_output().count("Enlarge") == drawn + 1
    _ = press(game, "\x1a")
    expect game.terminal_output().contains("\x1b[?1049l")
    game.signal(:cont)

    expect press(game, escape).contains(question)
    game.type_text(last)
    expect game.wait_for_exit(1s) == exit_code
  })
}

test "in a window that's too small, Esc closes the guide or the list unseen" with scenarios {
  opening = each("?", "mx")
  at_home(is_punctual: true, () => {
    game = begin()
    _ = press(game, "dsssss{opening}")
    _ = resized(game, 60, 20)
    expect press(game, escape).contains("Enlarge the window.") and game.exit_code() is none
    back = resized(game, 80, 24)
    expect ["Wingbeats", "The Barnyard", "Turn 6\n"].all(text => back.contains(text))
    next = press(game, "s")
    expect turn_on(next) == 7 and next.contains("Hidden on the pigeon.")
  })
}

test "the question about quitting outlasts a window that's too small" with scenarios {
  at_home(is_punctual: true, () => {
    game = begin("--no-save")
    _ = press(game, "d")
    expect press(game, escape).contains(question)
    expect resized(game, 60, 20).trim() == question
    expect resized(game, 80, 24).contains(question)
    game.type_text("y")
    expect game.wait_for_exit(1s) == 0
  })
}

test "saving goes on in a window that's too small" with scenarios {
  at_home(is_punctual: true, () => {
    game = begin()
    _ = press(game, "dsssss")
    game.resize(60, 20)
    wait(1s)
    game.signal(:kill)
    expect barnyard_row().ends_with("Turn 6")
  })
}

test "wherever she is, a key in a window that's too small changes nothing" with scenarios {
  opening = each("dsssss", "dsssss?", "dsssssm", "dsssssv")
  (columns, rows) = each((79, 24), (80, 23))
  var keys = List<Text>()
  for key in "qweadzxcst urnpvbmy?\t\r\x7f0123456789W".chars { keys.push("{key}") }
  keys.append(["\x1b[A", "\x1b[B", "\x1b[H", "\x1b[6~"])

  at_home(is_punctual: true, () => {
    // Both are treated alike, but only the first gets the keys.
    games = List.filled_by(2, _ => start_command("--no-save", has_terminal: true))
    for game in games { game.type_text("\r{opening}") }
    wait(1s)
    for key in keys {
      for game in games { game.resize(columns, rows) }
      wait(50ms)
      _ = press(games[0], key)
      for game in games { game.resize(80, 24) }
      wait(50ms)
      expect shown(games[0]) == shown(games[1]) and not shown(games[0]).contains("Enlarge")
    }
  })
}

test "no turn passes in a window that's too small, even if the game learns late" with scenarios {
  stall = each(Stall.output, :pause)
  start = 1ms * each(0, 385, 390, 395, 399, 401)

  // The stall covers the window's shrinking, its growing again, or neither.
  covered = each("shrinking", "growing", "neither")
  at_home(is_punctual: true, () => {
    game = watching_turn_3()
    wait(start)
    before = turn_on(shown(game))
    if covered == "shrinking" { set_stalled(game, stall, true) }
    game.resize(60, 20)
    _ = press(game, "\rs")
    wait(1s)
    if covered != "neither" { set_stalled(game, stall, covered == "growing") }
    wait(1s)
    expect press(game, "\rs").contains("Enlarge")
    _ = resized(game, 80, 24)
    if covered == "growing" { set_stalled(game, stall, false) }
    wait(100ms)
    expect shown(game).contains("one way to win") and turn_on(shown(game)) == before
  })
}
