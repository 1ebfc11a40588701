// Undo, retries and changes of sky, and that none of them loses a flight.
import ./app { App }
import ./flights { at_par, caught_in_cloudbank }
import ./game { Action, Game }
import ./headless {
  NoStalls, along_route, app_after, check_shows, press, screen_after, screen_of, type_keys, watch,
}
import ./key_timing { KeyTiming }
import ./levels
import ./route
import ./score { Score }

with KeyTiming = NoStalls {}

// The whole game after each step that undo can take back, and the turns and flaps that it took.
data Snapshot { game: Game, turn: Int, flaps: Int = 0, turns_by_route: Int = 0 }

type Errand =
  | move(Action)
  | follow_route
  | fly_par
  | undo
  | retry
  | next
  | previous
  | choose(steps: u8, enters: Bool)
  | demonstrate(beats: u8, is_best: Bool)
  | take_over(beats: u8, is_best: Bool, finishes: Bool)

fn key_for(action: Action) -> Char {
  "qweadzxcst".char_list().first_where(letter => route.action_for(letter) == action)
    else panic("an action has no letter")
}

// Presses an action's key, and plays it on the model too.
fn move_both(edit app: App, edit snapshots: List<Snapshot>, action: Action) {
  press(edit app, :char(key_for(action)))
  move_model(edit snapshots, action)
}

fn move_model(edit snapshots: List<Snapshot>, action: Action, is_by_route: Bool = false) {
  var next = copy snapshots[snapshots.size - 1]
  if next.game.refusal(action) is not none { return }
  next.game.play(action)
  next.turn += 1
  if action is :flap(_) { next.flaps += 1 }
  if is_by_route { next.turns_by_route += 1 }
  snapshots.push(next)
}

test "u takes back a turn, even the one that ended the flight" {
  expect screen_after("dswu") == screen_after("ds") and screen_after("u") == screen_after("")
  expect screen_after("wwwwu") == screen_after("ww")

  all_but_last = "dsssssssssssssssdsssssswwssssssss"
  expect screen_after(all_but_last + "w").contains("The wren goes higher!")

  // The win leaves a best on the screen, so the other flight follows a win too.
  expect screen_after(all_but_last + "wu") == screen_after("{all_but_last}wr{all_but_last}")
}

test "being caught is no win, and u takes it back" {
  keys = "nn" + caught_in_cloudbank
  caught = app_after(keys)
  expect caught.game.ending == :caught and caught.crowns() == 0
  expect screen_after(keys).contains("The hawk has you.")
  expect screen_after(keys + "u") == screen_after(keys[..keys.size - 1])
}

test "undo goes back through the very games that were played" (
  level: u8,
  head_start: u8,
  choices: List<u8>,
) {
  turns = along_route(level % levels.all.size)
  start = head_start % turns.size
  var app = copy turns[start], games = turns[..=start].map(turn => turn.game)
  alphabet = "qweadzxcssstuuu"
  for choice in choices.first_items(30) {
    key = Char(alphabet[choice % alphabet.size])
    press(edit app, :char(key))
    if key == 'u' {
      if games.size > 1 { _ = games.pop() }
    } else if app.rebuff is none {
      games.push(app.game)
    }

    expected = games[games.size - 1]
    expect app.game.wren == expected.wren and app.game.birds == expected.birds
    expect app.game.suspicions == expected.suspicions and app.game.ending == expected.ending
  }
}

test "u takes back a retry, and r on turn 0 does nothing" {
  expect screen_after("dsssss" + "rr").contains("Turn 0")
  back = screen_after("dsssss" + "rru")
  expect back.contains("Turn 6") and back.contains("◆◆◆") and back.contains("[space] pigeon")
  expect back == screen_after("dsssss")
  expect screen_after("dsssss" + "rruu").contains("Turn 5")

  // The flap into the ground is refused, and the screen goes on saying so.
  expect screen_after("xr") == screen_after("x")
}

test "undo goes on through earlier retries" {
  var app = app_after("dsssss" + "r" + "ss" + "r" + "s")
  expect app.turn() == 1
  for turn in [0, 2, 1, 0, 6] {
    type_keys(edit app, "u")
    expect screen_of(app).header.ends_with("Turn {turn}")
  }
}

test "a flight that had ended comes back from a retry as it was" {
  (keys, ending) = each(
    (levels.all[0].route.replace(" ", ""), "The wren goes higher!"),
    ("nn" + caught_in_cloudbank, "The hawk has you."),
  )

  // Only the move that sets a best says "New best", so the last move is played a second time.
  back = screen_after(keys + "rsuu")
  expect back.contains(ending) and back == screen_after("{keys}u{keys.last_bytes(1)}")
}

test "a demonstration leaves a retry to be undone" {
  var app = app_after("dsssss" + "rv")
  for _ in 0..4 { app.tick() }
  expect screen_of(app).header.ends_with("Turn 4")

  type_keys(edit app, each("u", "r", "n", "s"))
  expect screen_of(app).header.ends_with("Turn 0")
  type_keys(edit app, "u")
  expect screen_of(app).header.ends_with("Turn 6")
}

test "n and p go round the skies, and r starts one again" {
  expect screen_after("n").contains("2. The Rookery")
    and screen_after("p").contains("5. The Crowning")
  expect screen_after("nww r") == screen_after("n")
}

test "a bird that's watched in one sky isn't watched in the next" {
  expect screen_after("p\t\t\t\t\tn") == screen_after("")
}

test "each sky keeps its flight, and undo stays in the sky" {
  var app = app_after("dsssss" + "n" + "dd")
  for (keys, sky, turn, wingbeats) in [
    ("p", "The Barnyard", 6, "◆◆◆"),
    ("n", "The Rookery", 2, "◆◆◇◇"),
    ("uuu", "The Rookery", 0, "◆◆◆◆"),
    ("p", "The Barnyard", 6, "◆◆◆"),
  ] {
    type_keys(edit app, keys)
    header = screen_of(app).header
    expect header.contains(sky) and header.ends_with("Turn {turn}")
    expect header.contains(" {wingbeats} ")
  }
}

test "whatever keys are pressed, every flight can be got back as it was, and each best is kept" (
  errands: List<Errand>,
) {
  var app = app_after(""), sky = 0, wins = List.filled(5, List<(Int, Int)>())
  var skies = levels.all.map(level => List.filled(1, Snapshot { game: level.start(), turn: 0 }))
  for errand in errands.first_items(40) {
    match errand {
      :move(action) => move_both(edit app, edit skies[sky], action)
      // From turn 0 the route wins, and from any other it's a long flight of some kind.
      :follow_route => for action in route.actions(levels.all[sky].route) {
        move_both(edit app, edit skies[sky], action)
      }
      :fly_par => for action in route.actions(at_par[sky]) {
        move_both(edit app, edit skies[sky], action)
      }
      :undo => {
        type_keys(edit app, "u")
        if skies[sky].size > 1 { _ = skies[sky].pop() }
      }
      :retry => {
        type_keys(edit app, "r")
        if skies[sky].last()?.turn != 0 { skies[sky].push(skies[sky][0]) }
      }
      :next => {
        type_keys(edit app, "n")
        sky = (sky + 1) % 5
      }
      :previous => {
        type_keys(edit app, "p")
        sky = (sky + 4) % 5
      }
      :choose(steps, enters) => {
        type_keys(edit app, "m" + "x".repeat(steps))
        press(edit app, if enters { :enter } else { :escape })
        if enters { sky = (sky + steps) % 5 }
      }
      :demonstrate(beats, is_best) => {
        type_keys(edit app, if is_best { "b" } else { "v" })
        for _ in 0..beats { app.tick() }
        if not (is_best and wins[sky].is_empty()) { type_keys(edit app, "r") }
      }
      :take_over(beats, is_best, finishes) => {
        shown: List<Action> = if is_best {
          app.logbook().best else []
        } else {
          route.actions(levels.all[sky].route)
        }

        turn = beats % (shown.size + 1)
        watch(edit app, if is_best { "b" } else { "v" }, turn)
        press(edit app, :enter)
        if 0 < turn < shown.size {
          if skies[sky].last()?.turn != 0 { skies[sky].push(skies[sky][0]) }
          for action in shown[..turn] { move_model(edit skies[sky], action, not is_best) }
          if finishes {
            for action in shown[turn..] { move_both(edit app, edit skies[sky], action) }
          }
        }
      }
    }

    app.tick()
    now = skies[sky][skies[sky].size - 1]
    if now.game.ending == :crowned and now.turns_by_route == 0 {
      wins[sky].push((now.turn, now.flaps))
    }

    check_shows(app, sky, now.turn, now.game)
    expect app.crowns() == wins.count(scores => not scores.is_empty())
    for index, scores in wins {
      expect app.best_score(index) == scores.min().map(((turns, flaps)) => Score { turns, flaps })
    }
  }

  for _ in levels.all {
    for snapshot in skies[sky].reversed() {
      check_shows(app, sky, snapshot.turn, snapshot.game)
      type_keys(edit app, "u")
    }

    check_shows(app, sky, 0, skies[sky][0].game)
    type_keys(edit app, "n")
    sky = (sky + 1) % 5
  }
}
