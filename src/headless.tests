// Plays the game and draws it with no terminal or disk. src/player.tests runs the whole program.
import extra/term_ui as ui
import extra/tui { Frame, Key }
import ./app { App }
import ./controls
import ./event_loop { show }
import ./game { Game }
import ./key_timing { KeyTiming }
import ./pacing { Pace }
import ./screen { Screen }
import ./view

// A Session runs the view with no terminal, so nothing ever stalls.
pub data NoStalls {}

pub NoStalls is KeyTiming {
  fn is_quiet(self) -> Bool { true }

  fn note_change(self) {}

  fn is_change_seen(self) -> Bool { true }
}

// The game in a window that has no terminal behind it.
pub data Sitting { app: App, pace: Pace = :steady, size: (Int, Int), session: ui.Session }

// Starts the game with no save, and closes the guide.
pub fn Sitting.new(size: (Int, Int) = (80, 24)) -> Sitting {
  var sitting = Sitting { app: App.new(), size, session: ui.Session.new(size) }
  sitting.session.send_keys("\r")
  sitting
}

pub fn Sitting.resize(edit self, size: (Int, Int)) {
  @size = size
  @session.resize(size)
}

// Sends the keys as a terminal would, lets that much time pass, and returns what's drawn.
pub fn Sitting.send(edit self, keys: Str, pause: Duration = 0s) -> Frame {
  @session.send_keys(keys)
  @session.advance(pause)
  @session.render((edit provider) => with ui.View = edit provider {
    show(edit @app, edit @pace, @size)
  })
}

// Returns the text on the screen after the guide is closed and these keys are sent.
pub fn screen_after(keys: Str, size: (Int, Int) = (80, 24)) -> Text {
  var sitting = Sitting(size)
  sitting.send(keys).text()
}

// The helpers from here on skip the event loop, and call the controls and the view directly.
pub fn press(edit app: App, key: Key) { controls.press(edit app, key, :steady) }

pub fn type_keys(edit app: App, keys: Str) {
  for key in keys.chars {
    press(edit app, if key == '\t' { :tab } else { :char(key) })
  }
}

pub fn app_after(keys: Str) -> App {
  var app = App.new()
  press(edit app, :enter)
  type_keys(edit app, keys)
  app
}

// Presses `v` or `b`, and waits for that many beats.
pub fn watch(edit app: App, key: Str, beats: Int) {
  type_keys(edit app, key)
  for _ in 0..beats { app.tick() }
}

// Returns the game at each turn of a sky's route, short of the crowning, whose banner hides the
// sky.
pub fn along_route(level: Size) -> List<App> {
  var app = app_after("n".repeat(level)), turns = List<App>()
  for key in app.level().route.replace(" ", "").chars {
    turns.push(app)
    press(edit app, :char(key))
  }

  turns
}

pub fn frame_of(app: App, size: (Int, Int) = (80, 24)) -> Frame {
  var frame = Frame.new(size)
  view.draw(edit frame, app, :steady)
  frame
}

pub fn text_of(app: App) -> Text { frame_of(app).text() }

pub fn screen_of(app: App, rows: Size = 24) -> Screen { Screen(frame_of(app, (80, rows))) }

pub fn status_line(app: App) -> Text { text_of(app).lines()[21].trim() }

pub fn shows_all(screen: Str, texts: [Str]) -> Bool { texts.all(words => screen.contains(words)) }

pub fn check_shows(app: App, sky: Int, turn: Int, game: Game) {
  expect app.level_index == sky and app.turn() == turn
  expect app.game.wren == game.wren and app.game.birds == game.birds
  expect app.game.suspicions == game.suspicions and app.game.ending == game.ending
}
