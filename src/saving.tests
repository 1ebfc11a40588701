// These tests run the real main on a simulated machine, with a disk and a terminal for each copy.
import file_details
import io
import random
import unix
import server/scenarios {
  DiskFault, HostProcess, main_host, read_file_bytes, remove_file, run_command, set_disk_fault,
  start_command, wait, write_file,
}
import ./flights { at_par, slow_rookery, thrifty_barnyard }
import ./main
import ./old_saves
import ./player {
  Flow, Valve, at_home, barnyard_row, begin, escape, launch, press, question, quit, shown,
  wait_for_turn,
}
import ./screen { listed_skies }

const home_save = "home/.wren-save"

with Flow = Valve {}

fn restart_after(game: HostProcess, keys: Str) -> HostProcess {
  _ = press(game, keys)
  quit(game)
  launch()
}

fn files() -> Map<Text, List<u8>> { main_host().edit_disk(disk => copy disk.files) }

// Does what another program on the machine might.
fn on_disk(work: fn() fails io.Error) {
  main_host().run_function(() => work() catch e { panic("the disk refused: {e}") })
}

// Describes what has that name, and doesn't follow a link.
fn metadata(path: Path) -> unix.Metadata {
  var found: unix.Metadata? = none
  on_disk(() => found = file_details.metadata(path, follow: false))
  found else panic("nothing has that name")
}

test "a restart opens on the list, and brings back each flight with its undo" with scenarios {
  at_home(() => {
    game = restart_after(begin(), "dsssss" + "r" + "ss" + "n" + "dd")
    expect shown(game).contains("0 crowns")
    expect listed_skies(shown(game))[..2]
      == ["1. The Barnyard · Par 34 Turn 2", "▸ 2. The Rookery · Par 32 Turn 2"]

    header = press(game, "\r").lines()[0].words().list().join(" ")
    expect header == "Wingbeats ◆◆◇◇ 2. The Rookery ♛ at 25 Turn 2"
    back = press(game, "puuu")
    expect ["The Barnyard", "Turn 6\n", "[space] pigeon"].all(text => back.contains(text))
  })
}

test "a save from before takeovers opens, with its flight, its undo and its best" with scenarios {
  at_home(() => {
    write_file(home_save, old_saves.rookery_won)
    game = launch()
    expect listed_skies(shown(game))[1] == "▸ 2. The Rookery ♛★ 32 turns, 8 flaps Par 32 Turn 2"
    back = press(game, "\ruuu")
    expect back.contains("Turn 32\n") and back.contains("THE WREN GOES HIGHER")
    expect listed_skies(shown(restart_after(game, "")))[1]
      == "▸ 2. The Rookery ♛★ 32 turns, 8 flaps Par 32 Turn 32, crowned"
  })
}

test "a best outlasts a worse win, undo, a retry and a restart" with scenarios {
  at_home(() => {
    game = restart_after(begin(), "n{slow_rookery}r{at_par[1]}r{slow_rookery}ur")
    expect listed_skies(shown(game))[1] == "▸ 2. The Rookery ♛★ 32 turns, 8 flaps Par 32 Turn 0"
  })
}

test "after a restart, b plays the earlier of two flights that tied" with scenarios {
  at_home(() => {
    game = restart_after(begin(), "{at_par[0]}rxau{thrifty_barnyard}uq")
    _ = press(game, "\rb")
    wait(15s)

    // The last flap was straight up, so she's over the thermal, in column 9.
    screen = shown(game)
    top = screen.lines().first_where(line => line.starts_with("18")) else panic("18 is out of view")
    expect screen.contains("your own best") and top.char_list()[30..33] == ['\\', '♛', '/']
  })
}

test "a demonstration that has played to the crown isn't saved" with scenarios {
  at_home(() => {
    first = begin()
    refused = press(first, "dsssss" + "b")
    expect refused.contains("No win here yet.") and refused.contains("Turn 6\n")
    _ = press(first, "v")
    wait(15s)
    expect shown(first).contains("\\♛/")
    first.type_text("\x03")
    expect first.wait_for_exit(1s) == 130

    game = launch()
    list = shown(game)
    expect listed_skies(list)[0] == "▸ 1. The Barnyard · Par 34 Turn 6"
    expect press(game, "dt") == list and press(game, "\x1b[A").contains("▸ 5. The Crowning")
    back = press(game, escape)
    expect ["Wingbeats", "The Barnyard", "Turn 6\n"].all(text => back.contains(text))
  })
}

test "a flight that's taken over outlasts a change of sky and a restart" with scenarios {
  at_home(() => {
    first = begin()
    _ = press(first, "nv")
    wait_for_turn(first, 23)
    for keys in ["\r", "np"] {
      screen = press(first, keys)
      expect ["Turn 23\n", "«c»", "Crow ↑9", " 1/9", "◆◆◇◇"].all(text => screen.contains(text))
    }

    game = restart_after(first, "")
    expect listed_skies(shown(game))[1] == "▸ 2. The Rookery · Par 32 Turn 23"
    next = press(game, "\rs")
    expect ["Turn 24\n", " 2/9", "◆◆◆◇"].all(text => next.contains(text))
  })
}

test "a takeover is saved within a second, as assisted, with the flight it gave up" with scenarios {
  (leave, come_back) = each(("", ""), ("r", "u"))
  at_home(() => {
    first = begin()
    _ = press(first, "aav")
    wait_for_turn(first, 33)
    first.type_text("\r{leave}")
    wait(1s)
    first.signal(:kill)

    game = launch()
    expect press(game, "\r{come_back}w").contains("No best yet")

    last = restart_after(game, "")
    expect listed_skies(shown(last))[0] == "▸ 1. The Barnyard · Par 34 Turn 34, crowned"
    expect press(last, "\r" + "u".repeat(35)).contains("Turn 2\n")
  })
}

test "Ctrl-C, a signal, or Ctrl-Z and then a kill loses not even the last key" with scenarios {
  way = each("Ctrl-C", "SIGTERM", "SIGHUP", "Ctrl-Z")
  at_home(() => {
    game = begin()
    _ = press(game, "dsssss")
    match way {
      "Ctrl-C" => game.type_text("\x03")
      "SIGTERM" => game.signal(:term)
      "SIGHUP" => game.signal(:hup)
      else => {
        _ = press(game, "\x1a")
        game.signal(:kill)
      }
    }

    expect game.wait_for_exit(1s) is not none and barnyard_row().ends_with("Turn 6")
  })
}

test "each kind of change is saved within a second" with scenarios {
  (key, row) = each(
    ("s", "▸ 1. The Barnyard · Par 34 Turn 7"),
    ("u", "▸ 1. The Barnyard · Par 34 Turn 5"),
    ("r", "▸ 1. The Barnyard · Par 34 Turn 0"),
    ("n", "1. The Barnyard · Par 34 Turn 6"),
    ("mx\r", "1. The Barnyard · Par 34 Turn 6"),
  )

  at_home(() => {
    game = restart_after(begin(), "dsssss")
    game.type_text("\r{key}")
    wait(1s)
    game.signal(:kill)
    expect barnyard_row() == row
  })
}

test "keys that keep coming don't put off the save" with scenarios {
  at_home(() => {
    game = begin()
    for _ in 0..40 {
      game.type_text("s")
      wait(50ms)
    }

    game.signal(:kill)
    expect barnyard_row().words().last()?.to_int() is some(turn) and 20 <= turn <= 40
  })
}

test "--save uses its own file, and --no-save uses none" with scenarios {
  at_home(() => {
    write_file(home_save, "hello")
    before = files()
    unsaved = begin("--no-save")
    _ = press(unsaved, "ds")
    wait(2s)
    expect press(unsaved, escape).contains(question)
    unsaved.type_text("y")
    expect unsaved.wait_for_exit(1s) == 0 and files() == before

    game = begin("--save mine")
    _ = press(game, "ds")
    quit(game)
    expect barnyard_row("--save mine").ends_with("Turn 2")
    expect read_file_bytes(home_save) == "hello".bytes
  })
}

test "a save that's named by a link is written through it, and keeps its mode" with scenarios {
  at_home(() => {
    first = begin("--save real")
    _ = press(first, "d")
    quit(first)
    on_disk(() => {
      file_details.chmod("real", 0o600)
      file_details.make_symlink("real", "link")
    })

    second = launch("--save link")
    _ = press(second, "\rss")
    quit(second)
    expect metadata("link").kind == :link and (metadata("real").mode & 0o777) == 0o600
    expect barnyard_row("--save real").ends_with("Turn 3")
  })
}

test "giving both --save and --no-save is an error" with scenarios {
  at_home(() => {
    both = run_command("--save mine --no-save")
    expect both.exit_code == 2 and both.stderr.contains("together") and files().size == 1
  })
}

test "there's no save until something changes" with scenarios {
  at_home(() => {
    game = restart_after(begin(), "xbvsm\r")
    expect shown(game).contains("Press any key") and read_file_bytes(home_save) is none
  })
}

fn check_refused(arguments: Str, reason: Str) {
  before = files()
  game = launch(arguments)
  expect game.wait_for_exit(1s) == 1 and files() == before
  output = game.stdout() + game.stderr()
  expect output.lines() is [line] and line.contains(reason) and line.contains("--no-save")
}

test "a file that's damaged, unreadable or not a save is refused, and left alone" with scenarios {
  at_home(() => {
    game = begin()
    _ = press(game, at_par[0])
    quit(game)
    real = read_file_bytes(home_save) else panic("nothing was saved")
    var changed = copy real
    changed[real.size / 2] ^= 1
    for (contents, reason) in [
      ("hello".bytes, "is not a save"),
      ("".bytes, "is not a save"),
      (real[..real.size / 2], "is damaged"),
      (changed[..], "is damaged"),
    ] {
      write_file("bad", contents)
      check_refused("--save bad", reason)
    }

    check_refused("--save home", "can't read")
    main_host().edit_disk(disk => disk.denied = [home_save])
    check_refused("", "can't read")
  })
}

test "with no folder for the save, it won't start" with scenarios {
  (setting, arguments) = each(
    ("OTHER=1", ""),
    ("HOME=", ""),
    ("HOME=gone", ""),
    ("HOME=.", "--save gone/save"),
    ("HOME=.", "--save file/save"),
  )

  scenarios.run(main.main, autostart: false, settings: [setting], files: [("file", "")], () => {
    check_refused(arguments, "no folder")
  })
}

test "a second copy is kept out until the first has been killed" with scenarios {
  at_home(() => {
    first = begin()
    check_refused("", "another running copy")
    _ = press(first, "dsssss")
    wait(2s)
    on_disk(() => file_details.make_symlink(home_save, "link"))
    for arguments in ["", "--save ./home/../{home_save}", "--save link"] {
      check_refused(arguments, "another running copy")
    }

    third = begin("--no-save")
    _ = press(third, "s")
    expect press(third, escape).contains(question)
    quit(begin("--save home/another"))

    first.signal(:kill)
    expect barnyard_row().ends_with("Turn 6")
  })
}

test "of three copies that start at once, just one plays" with scenarios {
  at_home(() => {
    games = simulate(only: [], () => {
      started = List.filled_by(3, _ => start_command("", has_terminal: true))

      // The simulation can hold a copy up for seconds.
      wait(60s)
      started
    })

    expect games.filter_map(game => game.exit_code()) == [1, 1]
  })
}

// Types the keys, and returns the top line once there's been time for a save.
fn top_line_after(game: HostProcess, keys: Str) -> Text {
  game.type_text(keys)
  wait(500ms)
  shown(game).lines()[0].words().list().join(" ")
}

test "while writes fail the game says so and plays on, and Esc asks" with scenarios {
  at_home(() => {
    game = begin()
    expect top_line_after(game, "ds").ends_with("Turn 2")
    set_disk_fault(each(:full, :error))
    expect top_line_after(game, "s").ends_with("Turn 3 Not saved")
    expect press(game, escape).contains(question)
    expect top_line_after(game, "w").ends_with("Turn 3 Not saved")
    expect not shown(game).contains(question)

    set_disk_fault(:ok)
    expect top_line_after(game, "s").ends_with("Turn 4")
    quit(game)
    expect barnyard_row().ends_with("Turn 4")
  })
}

// Saves turn 2 of the barnyard, and then fails to save turn 3.
fn with_full_disk() -> HostProcess {
  game = begin()
  _ = top_line_after(game, "ds")
  set_disk_fault(:full)
  _ = top_line_after(game, "s")
  game
}

test "Esc and Ctrl-C try a failed write again" with scenarios {
  (key, exit_code) = each((escape, 0), ("\x03", 130))
  at_home(() => {
    game = with_full_disk()
    set_disk_fault(:ok)
    game.type_text(key)
    expect game.wait_for_exit(1s) == exit_code and barnyard_row().ends_with("Turn 3")
  })
}

test "quitting unsaved says why, and leaves the last good save" with scenarios {
  at_home(() => {
    game = with_full_disk()
    _ = press(game, escape)
    game.type_text("y")
    expect game.wait_for_exit(1s) == 0 and game.stderr().contains("wren: not saved: ")
    set_disk_fault(:ok)
    expect barnyard_row().ends_with("Turn 2")
  })
}

test "Not saved shows over the list, the guide and a window that's too small" with scenarios {
  at_home(() => {
    game = with_full_disk()
    for keys in ["m", "m?", "sv"] { expect top_line_after(game, keys).ends_with(" Not saved") }
    game.resize(40, 24)
    expect top_line_after(game, "s").starts_with("Not saved.")
  })
}

test "whatever goes wrong with the disk or the power, the save is a whole one" with scenarios {
  at_home(() => {
    first = begin()
    _ = press(first, at_par[0] + "r")
    quit(first)
    is_saved = simulate(() => {
      game = launch()
      for keys in ["\rd", "s", escape] {
        if game.exit_code() is none { game.type_text(keys) }
        wait(1s)
      }

      has_quit = game.exit_code() == 0
      game.signal(:kill)
      has_quit
    })

    scenarios.power_loss()
    (standing, turn) = barnyard_row().cut_last(' ')
    expect standing == "▸ 1. The Barnyard ♛★ 34 turns, 9 flaps Par 34 Turn"
    expect turn == "2" or (not is_saved and (turn == "0" or turn == "1"))
  })
}

const barnyard_won = "▸ 1. The Barnyard ♛★ 34 turns, 5 flaps Par 34 Turn 34, crowned"

// Ctrl-C is a key while the game has the screen, and a signal once it has given that back. The
// simulated terminal would go on sending the key.
fn press_ctrl_c(game: HostProcess) {
  if game.exit_code() is not none { return }
  if game.terminal_output().contains("\x1b[?1049l") {
    game.signal(:int)
  } else {
    game.type_text("\x03")
  }
}

// Plays all of a win but its last flap, `w`, and waits for that to be saved.
fn about_to_win() -> HostProcess {
  game = begin()
  expect top_line_after(game, thrifty_barnyard[..33]).ends_with("Turn 33")
  game
}

test "on a slow disk, more presses of Ctrl-C don't lose a win" with scenarios {
  (presses, gap) = each((2, 100ms), (10, 50ms))
  at_home(() => {
    game = about_to_win()
    set_disk_fault(:slow(200ms))
    game.type_text("w")
    for _ in 0..presses {
      wait(gap)
      press_ctrl_c(game)
    }

    expect game.wait_for_exit(2s) == 130
    set_disk_fault(:ok)
    expect barnyard_row() == barnyard_won
  })
}

type WayOut = escape | ctrl_c | terminate | hang_up

fn ask_to_quit(game: HostProcess, way: WayOut) {
  match way {
    :escape => if press(game, escape).contains(question) { game.type_text("y") }
    :ctrl_c => press_ctrl_c(game)
    :terminate => game.signal(:term)
    :hang_up => game.signal(:hup)
  }
}

test "however she quits, and however often, she's told if her last move is lost" with scenarios {
  first = each(WayOut.all)
  again = each(WayOut.ctrl_c, :terminate, :hang_up)
  fault = each(DiskFault.full, :slow(200ms), :slow(3s))

  // She first asks before that move's write has begun, or during it.
  delay = each(100ms, 300ms)
  at_home(() => {
    game = begin()
    _ = top_line_after(game, "ds")
    set_disk_fault(fault)
    game.type_text("s")
    wait(delay)
    ask_to_quit(game, first)
    for _ in 0..50 {
      if game.wait_for_exit(250ms) is none { ask_to_quit(game, again) }
    }

    is_lost = fault is :full
    expect game.exit_code() is not none and game.stderr().contains("wren: not saved: ") == is_lost
    set_disk_fault(:ok)
    expect barnyard_row().ends_with(if is_lost { "Turn 2" } else { "Turn 3" })
  })
}

const changed_message = "wren: not saved: the save changed while the game ran"

// Returns the bytes of another save, in which the barnyard has been won.
fn backup_with_crown() -> List<u8> {
  game = begin("--save backup")
  _ = press(game, thrifty_barnyard)
  quit(game)
  read_file_bytes("backup") else panic("nothing was saved")
}

test "a save that's replaced while the game runs is left alone, and she's told" with scenarios {
  (is_backup, has_written) = (each(true, false), each(true, false))
  at_home(() => {
    other = if is_backup { backup_with_crown() } else { copy "hello".bytes }
    game = begin()
    if has_written { _ = top_line_after(game, "d") }
    write_file(home_save, other)
    expect top_line_after(game, if has_written { "s" } else { "ds" }).ends_with("Turn 2 Not saved")
    expect press(game, escape).contains(question)
    game.type_text("y")
    expect game.wait_for_exit(1s) == 0 and game.stderr().contains(changed_message)
    expect read_file_bytes(home_save) == other
  })
}

test "a folder or a named pipe in the save's place is left there, and she's told" with scenarios {
  is_pipe = each(false, true)
  at_home(() => {
    game = begin()
    _ = top_line_after(game, "d")
    remove_file(home_save)
    on_disk(() => {
      if is_pipe { file_details.make_pipe(home_save, 0o666) } else { io.make_folders(home_save) }
    })

    before = metadata(home_save)
    expect top_line_after(game, "s").ends_with("Turn 2 Not saved")
    expect press(game, escape).contains(question)
    game.type_text("y")
    expect game.wait_for_exit(1s) == 0 and game.stderr().contains(changed_message)
    expect metadata(home_save) == before
  })
}

test "if the save changes after the last write, quitting says and writes nothing" with scenarios {
  other: List<u8>? = if each(true, false) { copy "hello".bytes } else { none }
  at_home(() => {
    game = begin()
    _ = top_line_after(game, "d")
    put_in_place(other)
    quit(game)
    expect game.stderr() == "" and read_file_bytes(home_save) == other
  })
}

test "once the other file is moved away, or hers is put back, the next try works" with scenarios {
  is_put_back = each(false, true)
  at_home(() => {
    backup = backup_with_crown()
    game = begin()
    _ = top_line_after(game, "d")
    own = read_file_bytes(home_save) else panic("nothing was saved")
    write_file(home_save, backup)
    expect top_line_after(game, "s").ends_with("Turn 2 Not saved")

    if is_put_back { write_file(home_save, own) } else { remove_file(home_save) }
    expect top_line_after(game, "s").ends_with("Turn 3")
    quit(game)
    expect barnyard_row() == "▸ 1. The Barnyard · Par 34 Turn 3"
  })
}

test "with the lock removed, the first copy doesn't write over a second copy's win" with scenarios {
  at_home(() => {
    first = begin()
    _ = top_line_after(first, "d")
    remove_file("{home_save}.lock")
    second = launch()
    _ = press(second, "\r" + thrifty_barnyard[1..])
    quit(second)

    expect top_line_after(first, "s").ends_with("Turn 2 Not saved")
    press_ctrl_c(first)
    expect first.wait_for_exit(1s) == 130 and first.stderr().contains(changed_message)
    expect barnyard_row() == barnyard_won
  })
}

test "a save that's replaced while a slow write is under way is left alone" with scenarios {
  at_home(() => {
    game = about_to_win()
    set_disk_fault(:slow(1s))
    _ = top_line_after(game, "w")
    write_file(home_save, "hello")
    wait(3s)
    expect shown(game).contains("Not saved") and read_file_bytes(home_save) == "hello".bytes
  })
}

test "if the save is replaced during the last write, she's told that it changed" with scenarios {
  at_home(() => {
    game = about_to_win()
    set_disk_fault(:slow(1s))
    game.type_text("w\x03")
    wait(500ms)
    write_file(home_save, "hello")
    expect game.wait_for_exit(3s) == 130 and game.stderr().contains(changed_message)
    expect read_file_bytes(home_save) == "hello".bytes
  })
}

// Puts those bytes in the save's place, or with none removes it.
fn put_in_place(contents: List<u8>?) {
  if contents is some(other) {
    write_file(home_save, other)
  } else if read_file_bytes(home_save) is not none {
    remove_file(home_save)
  }
}

test "through any changes and faults, the game writes over its own save and no other"
    with scenarios {
  var rng = random.new(each(0..6))

  // After one good sync the file has been replaced, and the write then fails all the same.
  faults: List<DiskFault> = [:ok, :ok, :full, :error, :error_after(1)]
  at_home(() => {
    backup = backup_with_crown()
    game = begin()
    _ = top_line_after(game, "d")
    earlier = read_file_bytes(home_save)
    _ = top_line_after(game, "s")
    var own = read_file_bytes(home_save) else panic("nothing was saved")
    for _ in 0..40 {
      var altered = copy own
      altered[rng.below(own.size)] ^= 1
      others: List<List<u8>?> = [
        backup,
        earlier,
        altered,
        own + [0],
        own[..own.size - 1],
        List<u8>(),
      ]
      match rng.below(6) {
        0 => put_in_place(others[rng.below(others.size)])
        1 => put_in_place(none)
        2 | 3 => put_in_place(own)
        else => {}
      }

      before = read_file_bytes(home_save)
      fault = faults[rng.below(faults.size)]
      set_disk_fault(fault, optional: true)
      is_saved = not top_line_after(game, "s").ends_with("Not saved")
      set_disk_fault(:ok)
      after = read_file_bytes(home_save)
      if before is none or before == own {
        expect is_saved == (fault is :ok)
        if is_saved { expect after != before }
        if after is some(written) { own = written }
      } else {
        expect after == before and not is_saved
      }
    }
  })
}
