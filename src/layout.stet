// Where things go on the screen, and the lines above and below the head and the panel.
part of view

import ./hair { Day }
import ./speech

const screen_columns = 80
const screen_rows = 24

// Where the parts of the screen begin.
const panel_left = paint.columns + 1
const bookings_top = 1
const locks_top = 16
const timeline_left = 13
const timeline_top = 20
const status_top = 21
const keys_top = 22

const plain = Style {}
const muted = Style { dim: true }
const strong = Style { bold: true }
const accent = Style { color: :cyan, bold: true }
const selection = Style { color: :magenta, bold: true }
const good = Style { color: :green, bold: true }
const bad = Style { color: :red, bold: true }
const warning = Style { color: :yellow, bold: true }

// Draws all that's the same in a free game and in a shift.
fn draw_game(app: App, has_colors: Bool) -> Frame {
  picture = Picture.of(app.haircut, app.day)
  var frame = Frame.new((screen_columns, screen_rows))
  frame.put_frame(0, 1, draw_head(app, picture, has_colors))
  draw_bookings(edit frame, app)
  draw_locks(edit frame, app, picture)
  draw_timeline(edit frame, app)
  frame
}

// The game's name gives way if a long seed leaves no room for it beside the score.
fn draw_title(edit frame: Frame, label: Str, score: Str = "") {
  name = "A Haircut for Later"
  label_left = screen_columns - label.size
  score_left = label_left - 2 - score.size
  if name.size < score_left { frame.put(0, 0, name, strong) }
  frame.put(score_left, 0, score, accent)
  frame.put(label_left, 0, label, muted)
}

fn draw_timeline(edit frame: Frame, app: App) {
  frame.put(
    0,
    timeline_top,
    if app.is_in_chair() { "In the chair" } else { "Day {app.day}" },
    strong,
  )

  today = timeline_column(app, app.day)
  frame.put(timeline_left, timeline_top, "─".repeat(screen_columns - timeline_left), muted)
  frame.put(timeline_left, timeline_top, "━".repeat(today - timeline_left), accent)
  frame.put(today, timeline_top, "●", accent)
  for booking in app.customer.bookings {
    style = if booking.day == app.day { accent } else { plain }
    frame.put(timeline_column(app, booking.day), timeline_top, "◆", style)
  }
}

fn timeline_column(app: App, day: Day) -> Int {
  timeline_left + day * (screen_columns - 1 - timeline_left) / app.customer.last_day()
}

// `whats_next` finishes the sentence "Press n for".
fn draw_status(edit frame: Frame, app: App, whats_next: Str) {
  if app.refusal is some(refusal) { return frame.put(0, status_top, refusal.message, warning) }
  words = speech.line(app) else return
  quote = "{looks.name(app.seed, app.number)}: {words}"
  if app.is_delighted() {
    frame.put(0, status_top, "{quote} Press n for {whats_next}.", good)
  } else {
    frame.put(0, status_top, quote, Style { italic: true })
  }
}
