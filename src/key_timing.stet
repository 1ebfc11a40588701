// Works out whether the player was looking at the latest picture when she pressed a key.
//
// Keys don't say when they were pressed, and the terminal, the disk or the game itself can stall.
// But a key that's read now was pressed after the last read that found none. So it's enough to know
// when that was, and when the terminal took the picture.
import screen_io { ScreenIo }
import tasks

// Even with no stall, a picture is drawn a moment after the last look for keys. A key that comes in
// between counts as pressed on it, if that moment is no longer than this.
const max_lag = 40ms

// What the pacing and the controls can ask.
pub port KeyTiming {
  // Whether the game has just looked for keys, and found none.
  is_quiet() -> Bool

  // Call this when the picture changes with no key pressed.
  note_change()

  // Whether every key from here on was pressed with that change on the screen.
  is_change_seen() -> Bool
}

// What passes between the game and the terminal.
pub port Traffic {
  // A read found keys, or ended before it could rule them out.
  note_possible_keys()
  note_no_keys(since: MonotonicTime)
  begin_draw()
  end_draw(now: MonotonicTime)
}

// How far the last change has got on its way to the terminal.
type Delivery = undrawn | drawing | drawn(MonotonicTime)

pub shared type Tracker {
  change: Delivery,
  no_keys_at: MonotonicTime,
  has_found_no_keys: Bool = false,
}

pub fn Tracker.new(now: MonotonicTime) -> Tracker {
  Tracker { change: :drawn(now), no_keys_at: now }
}

pub Tracker is KeyTiming {
  fn is_quiet(self) -> Bool { @has_found_no_keys }

  fn note_change(edit self) { @change = :undrawn }

  fn is_change_seen(self) -> Bool { @change is :drawn(time) and time - @no_keys_at <= max_lag }
}

pub Tracker is Traffic {
  fn note_possible_keys(edit self) { @has_found_no_keys = false }

  fn note_no_keys(edit self, since: MonotonicTime) {
    @has_found_no_keys = true
    @no_keys_at = since
  }

  fn begin_draw(edit self) {
    // Timers still run while a draw is held up, but keys aren't read.
    @has_found_no_keys = false
    if @change is :undrawn { @change = :drawing }
  }

  fn end_draw(edit self, now: MonotonicTime) {
    if @change is :drawing { @change = :drawn(now) }
  }
}

// Passes each call on to the real screen, and reports it to `Traffic`.
pub data Relay {}

pub Relay is ScreenIo {
  forward size, palette, is_full_screen, hold, release, write, wait_for_resize, suspend

  fn draw(self, text: Str) -> ScreenIo.draw {
    Traffic.begin_draw()
    outcome = ScreenIo.draw(text)
    if outcome is :done { Traffic.end_draw(Clock.monotonic()) }
    outcome
  }

  fn read(self, max_bytes: Size) -> ScreenIo.read {
    began = Clock.monotonic()

    // A read that's already late may give up without looking.
    has_time = tasks.deadline_left() > 0s
    outcome = ScreenIo.read(max_bytes)
    if outcome is :timed_out and has_time {
      Traffic.note_no_keys(began)
    } else {
      Traffic.note_possible_keys()
    }

    outcome
  }
}
