// When time passes on the screen, and when keys count.
//
// Two things change the sky with no key pressed: a demonstration's step, and the sky's return to a
// window that was too small. A key that's waiting was pressed on the old picture, so each of those
// changes is held back until the game has listened for keys and found none.
import extra/term_ui as ui
import ./app { App }
import ./key_timing { KeyTiming }

const beat_time = 400ms

// How long the game listens before it can tell that no key is waiting.
const listen_time = 10ms

// A demonstration alternates between the first two. A window that shrinks and grows again goes
// through the other three in order, and then back to `steady`.
pub type Pace =
  | steady     // Nothing is held back.
  | step_due   // A beat has come, and the demonstration's step is held back.
  | too_small  // The window has no room for the sky.
  | sky_due    // It has room again, and the sky's return is held back.
  | sky_sent   // The sky is drawn, but the player may not have it on the screen yet.

// Whether beats come and keys count.
pub fn Pace.is_live(self) -> Bool {
  claim result == (self is not :too_small | :sky_due | :sky_sent)

  self is :steady | :step_due
}

pub fn Pace.hides_sky(self) -> Bool { self is :too_small | :sky_due }

// Stops the game if the window is too small, and starts it once the sky has been seen again.
pub fn Pace.follow_window(edit self, has_room: Bool) {
  self = match self {
    _ if not has_room => :too_small
    :too_small => :sky_due
    :sky_sent if KeyTiming.is_change_seen() => :steady
    else => self
  }
}

// Runs the timers that animate the sky and make the changes that are held back.
pub fn Pace.keep_time(edit self, edit app: App) {
  claim before App.tick(_) { (old self).is_live() }

  if @is_live() and ui.every("beat", beat_time) {
    if app.is_demonstrating() { self = :step_due } else { app.tick() }
  }

  if @is_listening() and ui.every("listen", listen_time) and KeyTiming.is_quiet() {
    @make_due_change(edit app)
  }
}

// The game listens after a change as well as before it, since only a read that finds no keys can
// show that the change has been seen.
fn Pace.is_listening(self) -> Bool {
  match self {
    :too_small => false
    :step_due | :sky_due => true
    :steady | :sky_sent => not KeyTiming.is_change_seen()
  }
}

fn Pace.make_due_change(edit self, edit app: App) {
  match self {
    :step_due => {
      self = :steady
      turn = app.turn()
      app.tick()
      if app.turn() != turn { KeyTiming.note_change() }
    }
    :sky_due => {
      self = :sky_sent
      KeyTiming.note_change()
    }
    :steady | :too_small | :sky_sent => {}
  }
}
