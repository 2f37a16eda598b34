// What the screen shows, and what each key does.
part head, keys, panel, shift_view

import extra/term_ui as ui
import extra/tui { Frame, Style }
import ./app { App }
import ./hair { Day, Lock }
import ./looks
import ./paint
import ./picture { Picture, falling_length }
import ./speech

const screen_columns = 80
const screen_rows = 24

// Where the parts of the screen begin.
const panel_left = paint.columns + 1
const bookings_top = 1
const locks_top = 16
const timeline_left = 13
const timeline_top = 20
const status_top = 21
const keys_top = 22

const plain = Style {}
const muted = Style { dim: true }
const strong = Style { bold: true }
const accent = Style { color: :cyan, bold: true }
const selection = Style { color: :magenta, bold: true }
const good = Style { color: :green, bold: true }
const bad = Style { color: :red, bold: true }
const warning = Style { color: :yellow, bold: true }

// What's known about the screen apart from the game. None of it is saved.
pub type Screen { has_colors: Bool, is_showing_help: Bool = false }

pub fn Screen.new(has_colors: Bool) -> Screen { Screen { has_colors } }

// This runs again after every key or timer, so change the state only inside a handler.
pub fn show(edit screen: Screen, edit app: App) {
  show_if_room(() => {
    show_centered(() => draw_free_game(app, screen.has_colors))
    on_move(app.is_running, move => app.make(move))
    offer_help(edit screen.is_showing_help, help)
  })
}

fn show_if_room(notice: Str = "", show_game: fn()) {
  ui.with_size((columns, rows) => {
    if columns < screen_columns or rows < screen_rows { ask_for_room(notice) } else { show_game() }
  })

  if ui.is_pressed(:char('q')) { ui.quit() }
}

// This isn't given the game, so nothing can happen to hair that the player can't see.
fn ask_for_room(notice: Str) {
  ui.label("Please enlarge to {screen_columns}x{screen_rows}.", style: warning)
  ui.label("q quits. {notice}")
}

fn show_centered(draw: fn() -> Frame) {
  ui.canvas((edit frame) => {
    (left, top) = ((frame.columns - screen_columns) / 2, (frame.rows - screen_rows) / 2)
    frame.put_frame(left, top, draw())
  })
}

const help = """
  Give one haircut that suits every occasion. Cut in the chair, step through the days to see how it grows, and rewind to recut.

  Each lock grows by its own amount a day. Its sign shows how it lies:
    ↑  Under {falling_length} mm it stands up,
    _  unless a long lock lies on its root and holds it down.
    ↓  From {falling_length} mm it falls, over the locks below it.
    ?  At one awkward length the cowlick springs up, whatever lies on it.

  A request gets ✓ or ✗ when you reach its day. After a recut the old mark stays in brackets until you look again.
  Out of the chair, picking a lock lights it up. Esc puts the light out.

  Every customer can be satisfied. If you're stuck, h gives the selected lock's length in one haircut that works.
  """

fn offer_help(edit is_open: Bool, text: Str, whats_next: Str = "") {
  if ui.is_pressed(:char('?')) { is_open = true }
  if not is_open { return }
  ui.dialog("help", "How to play", width: :fixed(76), () => {
    ui.text("{text}\n\nEsc closes this. {whats_next}")
    if ui.is_pressed(:escape) or ui.is_pressed(:enter) or ui.is_pressed(:char('?')) {
      is_open = false
    }

    if ui.is_pressed(:char('q')) { ui.quit() }
  })
}

fn draw_free_game(app: App, has_colors: Bool) -> Frame {
  var frame = draw_game(app, has_colors)
  draw_title(edit frame, "customer {app.number}, seed {app.seed}")
  draw_status(edit frame, app, "the next customer")
  draw_keys(edit frame, free_keys)
  frame
}

// Draws all that's the same in a free game and in a shift.
fn draw_game(app: App, has_colors: Bool) -> Frame {
  picture = Picture.of(app.haircut, app.day)
  var frame = Frame.new((screen_columns, screen_rows))
  frame.put_frame(0, 1, draw_head(app, picture, has_colors))
  draw_bookings(edit frame, app)
  draw_locks(edit frame, app, picture)
  draw_timeline(edit frame, app)
  frame
}

// The game's name gives way if a long seed leaves no room for it beside the score.
fn draw_title(edit frame: Frame, label: Str, score: Str = "") {
  name = "A Haircut for Later"
  label_left = screen_columns - label.size
  score_left = label_left - 2 - score.size
  if name.size < score_left { frame.put(0, 0, name, strong) }
  frame.put(score_left, 0, score, accent)
  frame.put(label_left, 0, label, muted)
}

fn draw_timeline(edit frame: Frame, app: App) {
  frame.put(
    0,
    timeline_top,
    if app.is_in_chair() { "In the chair" } else { "Day {app.day}" },
    strong,
  )

  today = timeline_column(app, app.day)
  frame.put(timeline_left, timeline_top, "─".repeat(screen_columns - timeline_left), muted)
  frame.put(timeline_left, timeline_top, "━".repeat(today - timeline_left), accent)
  frame.put(today, timeline_top, "●", accent)
  for booking in app.customer.bookings {
    style = if booking.day == app.day { accent } else { plain }
    frame.put(timeline_column(app, booking.day), timeline_top, "◆", style)
  }
}

fn timeline_column(app: App, day: Day) -> Int {
  timeline_left + day * (screen_columns - 1 - timeline_left) / app.customer.last_day()
}

fn draw_status(edit frame: Frame, app: App, whats_next: Str) {
  if app.refusal is some(refusal) { return frame.put(0, status_top, refusal.message, warning) }
  words = speech.line(app) else return
  quote = "{looks.name(app.seed, app.number)}: {words}"
  if app.is_delighted() {
    frame.put(0, status_top, "{quote} Press n for {whats_next}.", good)
  } else {
    frame.put(0, status_top, quote, Style { italic: true })
  }
}
