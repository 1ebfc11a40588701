// What the screen shows.
import extra/tui { Color, Frame, Run, Style }
import ./advice { Advice }
import ./app { App, Demonstration }
import ./guide
import ./honors
import ./pacing { Pace }
import ./picture
import ./roster
import ./scenery { dark_frame, gold, ink, muted, on_ink, pale }
import ./sky_list
import ./space

const screen_width = 80
const min_rows = 24
const header_rows = 1
const footer_rows = 3

const key_help = "qweadzxc flap  space rest  t taunt  tab watch  u undo  m list  ? help  esc quit"
const not_saved = "Not saved"
const not_saved_column = screen_width - not_saved.size
const quit_question = "Quit, and lose your flights and crowns? [y] quits"

table tone_color(tone: advice.Tone) -> Color {
  :calm   => pale
  :chance => gold
  :danger => scenery.alarm
}

pub fn has_room(size: (Int, Int)) -> Bool { size.0 >= screen_width and size.1 >= min_rows }

// Centers the game on the terminal.
pub fn draw(edit frame: Frame, app: App, pace: Pace) {
  // Either can hold without the other. The pace hides the sky for a moment after the window has
  // grown, and the frame keeps the window's old size until the next layout.
  if pace.hides_sky() or not has_room((frame.columns, frame.rows)) {
    return draw_too_small(edit frame, app)
  }

  rows = min(frame.rows, header_rows + space.rows + footer_rows)
  var page = dark_frame((screen_width, rows))

  match app.mode {
    :reading_guide => guide.draw(edit page)
    :choosing_sky(list) => sky_list.draw(edit page, app, list)
    :flying => draw_game(edit page, app, flight_status(app))
    :demonstrating(shown) => draw_game(edit page, app, demonstration_status(app, shown))
    :asking_to_quit => draw_game(edit page, app, Advice { tone: :danger, text: quit_question })
  }

  if app.save_failure is not none {
    page.put(not_saved_column, 0, not_saved, on_ink(scenery.alarm))
  }

  frame = dark_frame((frame.columns, frame.rows))
  frame.put_frame((frame.columns - screen_width) / 2, (frame.rows - rows) / 2, page)
}

fn draw_too_small(edit frame: Frame, app: App) {
  if app.mode is :asking_to_quit { return draw_cramped_question(edit frame) }
  warning: Text = if app.save_failure is none { "" } else { "{not_saved}. " }
  frame.put(0, 0, "{warning}The sky needs {screen_width} by {min_rows}.", Style {})
  frame.put(0, 1, "Enlarge the window.", Style {})
}

// Breaks the question between words if there's room, and otherwise wherever a row ends.
fn draw_cramped_question(edit frame: Frame) {
  lines = tui.wrap([Run { text: quit_question, style: Style {} }], frame.columns)
  if lines.size <= frame.rows {
    for row, line in lines { frame.put_row(0, row, line) }
  } else {
    for row in 0..frame.rows {
      frame.put(-row * frame.columns, row, quit_question, Style {})
    }
  }
}

fn draw_game(edit page: Frame, app: App, status: Advice) {
  footer = page.rows - footer_rows
  rows = footer - header_rows
  draw_header(edit page, app)
  page.put_frame(0, header_rows, picture.draw(app.game, app.watched, rows, app.beat))
  birds = roster.draw(app.game, app.watched, (screen_width - picture.width, rows))
  page.put_frame(picture.width, header_rows, birds)
  honors.draw_par(edit page, app, footer)

  if app.game.ending == :crowned and not app.is_demonstrating() {
    honors.draw_crowning(edit page, app)
  }

  draw_footer(edit page, footer, status, app.level().tip)
}

// Offers that don't fit on the advice's line take the tip's.
fn draw_footer(edit page: Frame, row: Int, status: Advice, tip: Str) {
  style = on_ink(tone_color(status.tone))
  if status.line().char_count() < page.columns {
    page.put(1, row, status.line(), style)
    page.put(1, row + 1, tip, on_ink(muted))
  } else {
    page.put(1, row, status.text, style)
    page.put(1, row + 1, status.offers.join("  "), style)
  }

  page.put(1, row + 2, key_help, on_ink(muted))
}

fn draw_header(edit page: Frame, app: App) {
  left = app.game.wren.wingbeats
  wingbeats = "◆".repeat(left) + "◇".repeat(app.game.max_wingbeats - left)
  page.put(1, 0, "Wingbeats {wingbeats}", Style { color: gold, background: ink, bold: true })
  page.put(20, 0, "{app.level_index + 1}. {app.level().name}", on_ink(pale))
  page.put(44, 0, "♛ at {app.game.sky.summit + 1}", on_ink(gold))
  turn = "Turn {app.turn()}"
  page.put(min(picture.width + 1, not_saved_column - 1 - turn.size), 0, turn, on_ink(muted))
}

fn demonstration_status(app: App, shown: Demonstration) -> Advice {
  flight = if shown.is_best { "your own best" } else { "one way to win" }
  keys = if app.can_take_over() {
    "Enter takes over. Any other key goes back."
  } else {
    "Any key goes back to your flight."
  }

  Advice { tone: :chance, text: "Here's {flight}. {keys}" }
}

fn flight_status(app: App) -> Advice {
  match app.rebuff {
    some(:no_best) => Advice { tone: :danger, text: "No win here yet." }
    // Once the flight has ended, the advice says more than the refusal would.
    some(:refused(refusal)) if app.game.ending is none => Advice {
      tone: :danger,
      text: advice.explain(refusal),
    }
    else => advice.advise(app.game)
  }
}
