// What each key does.
import extra/term_ui as ui
import extra/tui { Event, Key }
import ./app { App }
import ./game { Action }
import ./key_timing { KeyTiming }
import ./pacing { Pace }
import ./route

// The number pad and the arrows fly as the letters around S do.
table action_for(key: Key) -> Action? {
  :char('7') or :home      => :flap(:up_left)
  :char('8') or :up        => :flap(:up)
  :char('9') or :page_up   => :flap(:up_right)
  :char('4') or :left      => :flap(:left)
  :char('6') or :right     => :flap(:right)
  :char('1') or :end       => :flap(:down_left)
  :char('2') or :down      => :flap(:down)
  :char('3') or :page_down => :flap(:down_right)
  :char('5') or :char(' ') => :rest
  :char('0')               => :taunt
  :char(letter)            => route.action_for(letter)
  else                     => none
}

// Returns false if the event should be passed on, so that Ctrl-C and Ctrl-Z still work.
pub fn handle(edit app: App, event: Event, pace: Pace) -> Bool {
  :key(key, mods) = event else return false
  if mods is :plain {
    press(edit app, if key is :char(letter) { :char(letter.lower_ascii()) } else { key }, pace)
    return true
  }

  // No timer runs while the game is suspended, and it may be killed meanwhile.
  if event is :key(:char('z'), :ctrl) { app.save() }
  if app.mode is :asking_to_quit { app.return_to_flight() }
  false
}

pub fn press(edit app: App, key: Key, pace: Pace) {
  spec is_confirmed = (old app).mode is :asking_to_quit and key == :char('y')

  // It quits unasked only if there's no flight to lose, or the save is up to date.
  claim before ui.quit() {
    is_confirmed or not (old app).has_played or (old app).save_path is not none
  }

  claim if ui.quit called and not is_confirmed and (old app).save_path is not none {
    app.is_saved()
  }

  claim before App.take_over(_) { last KeyTiming.is_change_seen returned true }

  // While the sky can't be seen, no key changes a flight, and only Esc and its answer do anything.
  claim if not pace.is_live() {
    app.progress() == (old app).progress()
      and if key != :escape and (old app).mode is not :asking_to_quit { identical(app, old app) }
  }

  if not pace.is_live() and key is not :escape and app.mode is not :asking_to_quit { return }
  match app.mode {
    :flying => press_in_flight(edit app, key)
    :reading_guide => app.return_to_flight()
    :asking_to_quit => {
      app.return_to_flight()
      if key is :char('y') { ui.quit() }
    }
    :choosing_sky(_) => press_in_list(edit app, key)
    :demonstrating(_) => press_in_demonstration(edit app, key)
  }
}

fn press_in_flight(edit app: App, key: Key) {
  proved require app.mode is :flying

  match key {
    :escape => {
      app.save()
      if app.has_something_to_lose() { app.ask_to_quit() } else { ui.quit() }
    }
    :char('?') => app.open_guide()
    :char('m') => app.open_list()
    :tab => app.watch_next()
    :char('u') | :backspace => app.undo()
    :char('v') => app.show_route()
    :char('b') => app.show_best()
    :char('r') => app.retry()
    :char('n') => app.change_sky(1)
    :char('p') => app.change_sky(-1)
    else => if action_for(key) is some(action) { app.play(action) }
  }
}

fn press_in_list(edit app: App, key: Key) {
  match key {
    :up | :char('w') => app.move_choice(-1)
    :down | :char('x') => app.move_choice(1)
    :enter => app.enter_chosen_sky()
    :escape | :char('m') => app.return_to_flight()
    else => {}
  }
}

fn press_in_demonstration(edit app: App, key: Key) {
  if key is :enter and app.can_take_over() and KeyTiming.is_change_seen() {
    app.take_over()
  } else {
    app.return_to_flight()
  }
}
