// Types into the built program, PROGRAM, on a terminal of its own, and checks what it draws.
//
// It wins the first sky, quits, and finds the win in the next run. It then does the same with a
// flight of 10,000 turns, and gets that back after a takeover. Whole screens are tested in
// src/view.tests.
import exec
import net
import settings
import tasks
import extra/tui

// Plays the program's output on `screen`, which is a terminal emulator, until that shows `text`.
fn wait_for(terminal: net.Conn, edit screen: tui.Pane, text: Str) {
  // The sky's animation never falls silent, so the limit is on the whole wait.
  tasks.limit_waits(10s, () => {
    while not screen.frame(0).text().contains(text) {
      output = terminal.next() catch _ { none }
      _ = screen.push(output else panic("it didn't show {text}, but {screen.frame(0).text()}"))
    }
  })
}

fn press(terminal: net.Conn, edit screen: tui.Pane, keys: Str, expected: Str) {
  terminal.add(keys.bytes) catch _ { panic("it didn't take the keys") }
  wait_for(terminal, edit screen, expected)
}

// Starts the game with its save in the working folder, calls `play`, and quits by Esc.
fn sitting(play: fn(net.Conn, edit tui.Pane)) {
  program = settings.text("PROGRAM") else panic("PROGRAM isn't set")
  options = exec.Start {
    input: :terminal,
    output: :terminal,
    rows: 24,
    columns: 80,
    input_permit: exec.any_input(),
  }

  :started(child) = exec.start("{program} --save save", options) else panic("it didn't start")
  terminal = Exec.stream(child, :input) else panic("it has no terminal")
  var screen = tui.Pane.new(80, 24, 0)
  play(terminal, edit screen)
  terminal.add("\x1b".bytes)

  // Read to the end, since it can't end while the terminal's buffer is full.
  tasks.limit_waits(10s, () => {
    while terminal.next() is not none {}
  })

  if not exec.wait_for_end(child) is :exited(0) { panic("it didn't end cleanly") }
}

fn main() {
  sitting((terminal, edit screen) => {
    wait_for(terminal, edit screen, "Press any key")
    press(terminal, edit screen, "\r", "◆◆◆")
    press(terminal, edit screen, "dsssssssssssssssdsssssswwssssssss", "Flutter now!")
    press(terminal, edit screen, "w", "THE WREN GOES HIGHER")
  })

  sitting((terminal, edit screen) => {
    wait_for(terminal, edit screen, "1 crown and 1 star")
    press(terminal, edit screen, "\r", "Best 34 turns, 5 flaps")
    wait_for(terminal, edit screen, "m list  ? help  esc quit")
    press(terminal, edit screen, "n", "The Rookery")
    for hundreds in 1..=100 {
      press(terminal, edit screen, "s".repeat(100), "Turn {hundreds}00")
    }
  })

  sitting((terminal, edit screen) => {
    wait_for(terminal, edit screen, "Par 32   Turn 10000")
    press(terminal, edit screen, "\ru", "Turn 9999")
    press(terminal, edit screen, "v", "Enter takes over")
    press(terminal, edit screen, "\r", "Hidden on")
  })

  sitting((terminal, edit screen) => {
    wait_for(terminal, edit screen, "1 crown and 1 star")
    list = screen.frame(0).text()
    row = list.lines().first_where(line => line.contains("▸")) else panic("no sky is chosen")
    taken = row.words().last()?.to_int() else panic("the sky has no turn")
    if taken >= 51 { panic("the takeover wasn't saved") }
    press(terminal, edit screen, "\r" + "u".repeat(taken + 1), "Turn 9999")
  })
}
