// What the screen shows, and what each key does.
import extra/term_ui as ui
import extra/tui { Color, Frame, Run, Style }
import ./advice { Advice }
import ./app { App, Demonstration }
import ./controls
import ./guide
import ./honors
import ./key_timing { KeyTiming }
import ./picture
import ./roster
import ./scenery { dark_frame, gold, ink, muted, on_ink, pale }
import ./sky_list
import ./space

const screen_width = 80
const min_rows = 24
const header_rows = 1
const footer_rows = 3
const beat_time = 400ms

// How long the game listens before it can tell that no key is waiting.
const listen_time = 10ms

// Keys that come in a burst share one write. This has to stay well under a second.
const save_delay = 200ms

const key_help = "qweadzxc flap  space rest  t taunt  tab watch  u undo  m list  ? help  esc quit"
const not_saved = "Not saved"
const not_saved_column = screen_width - not_saved.size
const quit_question = "Quit, and lose your flights and crowns? [y] quits"

table tone_color(tone: advice.Tone) -> Color {
  :calm   => pale
  :chance => gold
  :danger => scenery.alarm
}

fn has_room(size: (Int, Int)) -> Bool { size.0 >= screen_width and size.1 >= min_rows }

// This runs again after every key or timer, so outside a handler, make only changes that can be
// repeated. `size` is the window's at this moment, since a timer can come before the next layout.
pub fn show(edit app: App, size: (Int, Int)) {
  claim before App.tick(ticked) { has_room(size) and ticked.window is :fits }

  if not has_room(size) {
    (app.window, app.is_step_due) = (:too_small, false)
  } else if app.window is :returning and KeyTiming.is_change_seen() {
    app.window = :fits
  }

  ui.intercept_keys(event => controls.handle(edit app, event))
  if app.window is :fits and ui.every("beat", beat_time) {
    if app.is_demonstrating() { app.is_step_due = true } else { app.tick() }
  }

  // Keys that are waiting were pressed on the old picture, so they come before any change to it.
  is_listening = has_room(size)
    and (app.window is :too_small or app.is_step_due or not KeyTiming.is_change_seen())
  if is_listening and ui.every("listen", listen_time) and KeyTiming.is_quiet() {
    if app.window is :too_small {
      app.window = :returning
      KeyTiming.note_change()
    } else if app.window is :fits and app.is_step_due {
      step(edit app)
    }
  }

  if app.has_changes and ui.every("save", save_delay) { app.save() }
  ui.canvas((edit frame) => draw(edit frame, app))
}

fn step(edit app: App) {
  turn = app.turn()
  app.is_step_due = false
  app.tick()
  if app.turn() != turn { KeyTiming.note_change() }
}

// Centers the game on the terminal.
fn draw(edit frame: Frame, app: App) {
  if app.window is :too_small or not has_room((frame.columns, frame.rows)) {
    if app.mode is :asking_to_quit { return draw_cramped_question(edit frame) }
    warning: Text = if app.save_failure is none { "" } else { "{not_saved}. " }
    frame.put(0, 0, "{warning}The sky needs {screen_width} by {min_rows}.", Style {})
    frame.put(0, 1, "Enlarge the window.", Style {})
    return
  }

  rows = min(frame.rows, header_rows + space.rows + footer_rows)
  var page = dark_frame((screen_width, rows))

  match app.mode {
    :reading_guide => guide.draw(edit page)
    :choosing_sky(list) => sky_list.draw(edit page, app, list)
    :flying => draw_game(edit page, app, flight_status(app))
    :demonstrating(shown) => draw_game(edit page, app, demonstration_status(app, shown))
    :asking_to_quit => draw_game(edit page, app, Advice { tone: :danger, text: quit_question })
  }

  if app.save_failure is not none {
    page.put(not_saved_column, 0, not_saved, on_ink(scenery.alarm))
  }

  frame = dark_frame((frame.columns, frame.rows))
  frame.put_frame((frame.columns - screen_width) / 2, (frame.rows - rows) / 2, page)
}

// Breaks the question between words if there's room, and otherwise wherever a row ends.
fn draw_cramped_question(edit frame: Frame) {
  lines = tui.wrap([Run { text: quit_question, style: Style {} }], frame.columns)
  if lines.size <= frame.rows {
    for row, line in lines { frame.put_row(0, row, line) }
  } else {
    for row in 0..frame.rows {
      frame.put(-row * frame.columns, row, quit_question, Style {})
    }
  }
}

fn draw_game(edit page: Frame, app: App, status: Advice) {
  footer = page.rows - footer_rows
  rows = footer - header_rows
  draw_header(edit page, app)
  page.put_frame(0, header_rows, picture.draw(app.game, app.watched, rows, app.beat))
  birds = roster.draw(app.game, app.watched, (screen_width - picture.width, rows))
  page.put_frame(picture.width, header_rows, birds)
  honors.draw_par(edit page, app, footer)

  if app.game.ending == :crowned and not app.is_demonstrating() {
    honors.draw_crowning(edit page, app)
  }

  draw_footer(edit page, footer, status, app.level().tip)
}

// Offers that don't fit on the advice's line take the tip's.
fn draw_footer(edit page: Frame, row: Int, status: Advice, tip: Str) {
  style = on_ink(tone_color(status.tone))
  if status.line().char_count() < page.columns {
    page.put(1, row, status.line(), style)
    page.put(1, row + 1, tip, on_ink(muted))
  } else {
    page.put(1, row, status.text, style)
    page.put(1, row + 1, status.offers.join("  "), style)
  }

  page.put(1, row + 2, key_help, on_ink(muted))
}

fn draw_header(edit page: Frame, app: App) {
  left = app.game.wren.wingbeats
  wingbeats = "◆".repeat(left) + "◇".repeat(app.game.max_wingbeats - left)
  page.put(1, 0, "Wingbeats {wingbeats}", Style { color: gold, background: ink, bold: true })
  page.put(20, 0, "{app.level_index + 1}. {app.level().name}", on_ink(pale))
  page.put(44, 0, "♛ at {app.game.sky.summit + 1}", on_ink(gold))
  turn = "Turn {app.turn()}"
  page.put(min(picture.width + 1, not_saved_column - 1 - turn.size), 0, turn, on_ink(muted))
}

fn demonstration_status(app: App, shown: Demonstration) -> Advice {
  flight = if shown.is_best { "your own best" } else { "one way to win" }
  keys = if app.can_take_over() {
    "Enter takes over. Any other key goes back."
  } else {
    "Any key goes back to your flight."
  }

  Advice { tone: :chance, text: "Here's {flight}. {keys}" }
}

fn flight_status(app: App) -> Advice {
  match app.rebuff {
    some(:no_best) => Advice { tone: :danger, text: "No win here yet." }
    // Once the flight has ended, the advice says more than the refusal would.
    some(:refused(refusal)) if app.game.ending is none => Advice {
      tone: :danger,
      text: advice.explain(refusal),
    }
    else => advice.advise(app.game)
  }
}
