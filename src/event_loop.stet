// Runs the game on the screen, by joining the keys, the timers and the view.
import screen_io { ScreenIo }
import extra/term_ui as ui
import ./app { App }
import ./controls
import ./key_timing { KeyTiming, Relay, Tracker, Traffic }
import ./pacing { Pace }
import ./view

// Keys that come in a burst share one write. This has to stay well under a second.
const save_delay = 200ms

data State { app: App, pace: Pace = :steady }

pub fn run(edit app: App) -> ui.Ending {
  var state = State { app }
  ending = with KeyTiming, Traffic = Tracker(Clock.monotonic()), ScreenIo = Relay {} {
    ui.run(
      edit state,
      ui.Options { uses_mouse: false },
      (edit draft, edit provider) => with ui.View = edit provider {
        show(edit draft.app, edit draft.pace, ScreenIo.size())
      },
    )
  }

  app = state.app
  ending
}

// This runs again after every key or timer, so outside a handler, make only changes that can be
// repeated. `size` is the window's at this moment, since a timer can come before the next layout.
pub fn show(edit app: App, edit pace: Pace, size: (Int, Int)) {
  // While the window is too small, no time passes, and every key is handled as unseen.
  claim before App.tick(_) { view.has_room(size) }
  claim if App.tick called { pace.is_live() }
  claim before controls.press(_, _, given) { view.has_room(size) or not given.is_live() }

  pace.follow_window(view.has_room(size))
  ui.intercept_keys(event => controls.handle(edit app, event, pace))
  pace.keep_time(edit app)
  if app.has_changes and ui.every("save", save_delay) { app.save() }
  ui.canvas((edit frame) => view.draw(edit frame, app, pace))
}
