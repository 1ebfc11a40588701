// These tests run the real main on a fake terminal. Time is simulated, so waiting takes no time.
import sockets { FakeSignals }
import system { FakeEnv, FakeLog, FakeStdin, FakeStdout }
import unix { FakeTerminal }

with Env = FakeEnv { arguments: ["--no-save"] },
  Log = FakeLog.new(),
  Signals = FakeSignals.new(),
  Stdin = FakeStdin { input: [], stays_open: true },
  Stdout, Console = FakeStdout.new(),
  Terminal = FakeTerminal.new()

test "before any turn Esc quits, and the terminal is put back" {
  // If the Esc were lost, the program would rightly keep running.
  run_as_written()
  Stdin.after(1s, "w")
  Stdin.after(2s, "\x1b")
  expect main() == 0 and Terminal.mode is :normal
  expect Stdout.out.contains("Wingbeats")
}

test "after a turn Esc asks, and only y or Ctrl-C then quits" {
  run_as_written()
  started = Clock.now()
  (last, exit_code) = each(("y", 0), ("\x03", 130))
  for index, key in ["\r", "d", "\x1b", "w", "\x1b", last] { Stdin.after(1s * (index + 1), key) }
  expect main() == u8(exit_code) and Terminal.mode is :normal
  expect Stdout.out.contains("[y] quits") and Clock.now() - started >= 6s
}

test "a key that's pressed with Alt doesn't quit, and takes no turn" {
  // A terminal sends Esc and then the key: here Alt-D, a Mac's Option-Left, and Alt-Backspace.
  run_as_written()
  Stdin.after(1s, "\r")
  Stdin.after(2s, each("\x1bd", "\x1bb", "\x1b\x7f"))
  Stdin.after(3s, "\x03")
  expect main() == 130 and not Stdout.out.contains("◇")
}

test "Ctrl-C isn't a success" {
  run_as_written()
  Stdin.after(1s, "\x03")
  expect main() == 130
}

test "the terminal is put back after SIGTERM" {
  run_as_written()  // If the signal were lost, the program would rightly keep running.
  Signals.after(1s, :term)
  _ = main()
  expect Terminal.mode is :normal and Signals.exit_signal == :term
}

test "it says so if there's no terminal" {
  Terminal.attached = false
  expect main() == 1 and Log.lines.any(line => line.contains("can't use the terminal"))
}
