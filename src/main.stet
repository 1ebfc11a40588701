// wren [--save FILE | --no-save]
//
// Runs the game on the terminal until the player quits.
import cli
import io
import screen_io { ScreenIo }
import settings
import sockets
import terminal
import unix
import ./app { App }
import ./event_loop
import ./save_file { Unusable }

// The Wren Goes Higher: climb the sky by hopping from bird to bird.
data Options {
  save: cli.File?,  // keep flights and bests in this file, and not in ~/.wren-save
  no_save: Bool,    // read and write no save
} where save is none or not no_save, "--save and --no-save can't be given together"

Options is cli.Cli

claim never uses files except [save_file.lock, save_file.load, save_file.store]

// How long the game has to leave the screen after a signal such as SIGTERM.
const time_to_stop = 5s

// Takes over the terminal, runs the game until it ends, and then puts the terminal back. Returns
// the exit code, and the signal that ended the game if one did.
fn run_on_screen(edit app: App) -> (u8, unix.SignalKind?) {
  (ending, received) = terminal.full_screen(time_to_stop, screen => with ScreenIo = screen.io() {
    event_loop.run(edit app)
  }) catch e {
    return (io.report(1, "wren: can't use the terminal: {e}"), none)
  }

  match ending {
    :quit => (0, received)
    :interrupted => (130, received)  // as a shell reports Ctrl-C
  }
}

fn play(edit app: App) -> u8 {
  // Once the terminal is put back, Ctrl-C is a signal, and no signal may cut the last write short.
  // They're ignored from the start so that there's no gap. `full_screen` still gets them.
  sockets.ignore_signals([:int, :quit, :term, :hup], () => {
    (exit_code, received) = run_on_screen(edit app)

    // Ctrl-C or a signal can end the game before it has saved.
    app.save()
    if app.save_failure is some(cause) { Log.line("wren: not saved: {cause}") }

    // This sets a time limit for main to return, so it has to come after the write.
    if received is some(signal) { Signals.exit_with_signal(signal) }
    exit_code
  })
}

fn play_with_save(chosen: cli.File?) -> u8 {
  // Nothing is written until the save has been locked, and found to be missing or sound.
  claim before save_file.store(_, _, _) {
    save_file.lock returned _
      and (last save_file.load returned none or App.restore returned some(_))
  }

  path = chosen?.path() else settings.path("HOME/.wren-save") else fail Unusable.no_home
  _lock = save_file.lock(path)
  var app = match save_file.load(path) {
    some((saved, own_versions)) =>
      App.restore(saved, path, own_versions) else fail Unusable.damaged(path)
    none => App.new(path)
  }

  play(edit app)
}

fn main() -> u8 {
  options = cli.read<Options>("wren") catch e { return cli.report(e) }
  if options.no_save {
    var app = App.new()
    return play(edit app)
  }

  play_with_save(options.save) catch e {
    io.report(1, "wren: {e}. To play without a save, use --no-save")
  }
}
