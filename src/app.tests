import ./flights { at_par, slow_rookery }
import ./old_saves
import ./progress

fn fly(edit app: App, keys: Str) {
  for action in route.actions(keys) { app.play(action) }
}

// A win and two retries in the barnyard, and a flight under way in the rookery.
fn sample() -> App {
  var app = App.new()
  for keys in [at_par[0], "dsssss"] {
    fly(edit app, keys)
    app.retry()
  }

  app.change_sky(1)
  fly(edit app, "tdd")
  app
}

fn reopened(saved: [u8]) -> App? {
  App.restore(try progress.decode(saved), "save", OwnVersions())
}

test "a save brings back every flight, undo and best, and opens on the list" (
  flights: List<(List<Action>, i8)>,
) {
  var app = sample()
  for (actions, step) in flights.first_items(6) {
    app.change_sky(step)
    app.retry()
    for action in actions { app.play(action) }
  }

  back = reopened(progress.encode(app.progress())) else panic("the save was refused")
  expect back.logbooks == app.logbooks and back.level_index == app.level_index
  expect back.game.wren == app.game.wren and back.game.birds == app.game.birds
  expect back.game.suspicions == app.game.suspicions and back.game.ending == app.game.ending
  expect back.mode is :choosing_sky(list) and list.chosen == app.level_index
}

test "a save from before takeovers holds just what its keys give today" {
  var app = App.new()
  for flights in ["wz,wc", "qx,", "ea", "", "t"] {
    for index, keys in flights.split(',').list() {
      if index > 0 { app.retry() }
      fly(edit app, keys)
    }

    app.change_sky(1)
  }

  app.change_sky(3)
  expect reopened(old_saves.four_skies)?.progress() == app.progress()
}

test "a save that's cut short, added to or changed in any byte is refused" {
  saved = progress.encode(sample().progress())
  expect reopened(saved) is not none and reopened(saved + [0]) is none
  for at in 0..saved.size {
    expect reopened(saved[..at]) is none
    for flipped in 1..=255 {
      var damaged = copy saved
      damaged[at] ^= u8(flipped)
      expect reopened(damaged) is none
    }
  }
}

// The checksum would be right in a save that was forged, or written under other rules.
test "a save is refused if its best doesn't win, or if any flight has a move that's refused" {
  (keys, kind) = each(
    ("", "best"),
    ("dsssss", "best"),
    (slow_rookery, "best"),
    ("x" + at_par[0], "best"),
    (at_par[0] + "s", "best"),
    ("x", "under way"),
    ("wwww", "given up"),
  )

  var forged = App.new().progress()
  edit logbook = forged.logbooks[0]
  for action in route.actions(keys) { logbook.record(action) }
  if kind == "given up" { _ = logbook.give_up() }
  if kind == "best" {
    _ = logbook.record_win()
    while logbook.undo() {}
  }

  expect reopened(progress.encode(forged)) is none
}

test "a save is refused unless it's of these five skies" {
  (level_index, count) = each((5, 5), (0, 0), (0, 4), (0, 6))
  forged = Progress { level_index, logbooks: List.filled(count, Logbook()) }
  expect reopened(progress.encode(forged)) is none
}
