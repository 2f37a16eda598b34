// What the screen shows, and what each key does.
import extra/term_ui as ui
import extra/tui { Frame, Style }
import ./app { App, Verdict }
import ./booking { Booking }
import ./hair { Lock }
import ./paint { Palette }
import ./picture { Picture }
import ./strokes { Pose }

const screen_columns = 80
const screen_rows = 24

// Where the parts of the screen begin.
const panel_left = paint.columns + 1
const bookings_top = 1
const locks_top = 16
const status_top = 21

const plain = Style {}
const muted = Style { dim: true }
const strong = Style { bold: true }
const good = Style { color: :green, bold: true }
const bad = Style { color: :red, bold: true }
const warning = Style { color: :yellow, bold: true }

// This runs again after every key or timer, so change the state only inside a handler.
pub fn show(edit app: App) {
  ui.canvas((edit frame) => {
    if frame.columns < screen_columns or frame.rows < screen_rows {
      frame.put(0, 0, "Please enlarge to {screen_columns}x{screen_rows}.", warning)
      frame.put(0, 1, "q quits.", plain)
    } else {
      (left, top) = ((frame.columns - screen_columns) / 2, (frame.rows - screen_rows) / 2)
      frame.put_frame(left, top, draw_game(app))
    }
  })

  handle_keys(edit app)
}

fn handle_keys(edit app: App) {
  for lock in Lock.all {
    if ui.is_pressed(:char(Char(u8(Int('1') + Int(lock))))) { app.select(lock) }
  }

  if ui.is_pressed(:down) { app.select_next() }
  if ui.is_pressed(:up) { app.select_previous() }
  if ui.is_pressed(:char(' ')) { app.snip() }
  if ui.is_pressed(:char('u')) { app.take_back_snip() }
  if ui.is_pressed(:right) { app.step_forward() }
  if ui.is_pressed(:left) { app.step_back() }
  if ui.is_pressed(:char('r')) { app.rewind() }
  if ui.is_pressed(:char('n')) { app.call_next_customer() }
  if ui.is_pressed(:char('q')) { ui.quit() }
}

fn draw_game(app: App) -> Frame {
  picture = Picture.of(app.haircut, app.day)
  var frame = Frame.new((screen_columns, screen_rows))
  frame.put(0, 0, if app.is_in_chair() { "In the chair" } else { "Day {app.day}" }, strong)
  frame.put_frame(0, 1, draw_head(app, picture))
  draw_bookings(edit frame, app)
  draw_locks(edit frame, app, picture)
  if app.refusal is some(refusal) {
    frame.put(0, status_top, refusal.message, warning)
  } else if app.is_delighted() {
    frame.put(0, status_top, "Perfect! Press n for the next customer.", good)
  }

  frame
}

fn draw_head(app: App, picture: Picture) -> Frame {
  palette = Palette { backdrop: 0xa8d8d8, clothes: 0x2050a0, skin: 0xf0c8a0, hair: 0x8a5020 }
  if not app.is_in_chair() { return paint.draw(picture, palette) }

  // The lock in the barber's hand shows through any that lie on it. That's only so in the chair,
  // where nothing is judged.
  length = app.haircut.length_on(0, app.selected)
  paint.draw(
    picture,
    palette,
    strokes.covered_by(app.selected, length, picture.pose_of(app.selected)),
  )
}

table mark(verdict: Verdict) -> (Str, Style) {
  :unseen          => ("·", muted)
  :current(true)   => ("✓", good)
  :current(false)  => ("✗", bad)
  :outdated(true)  => ("(✓)", muted)
  :outdated(false) => ("(✗)", muted)
}

fn heading(booking: Booking) -> Text {
  "Day {booking.day}: {booking.occasion.title}, {booking.occasion.look}"
}

fn draw_bookings(edit frame: Frame, app: App) {
  var row = bookings_top
  for booking in app.customer.bookings {
    frame.put(panel_left, row, heading(booking), Style {
      bold: true,
      reverse: booking.day == app.day,
    })

    for request in booking.requests {
      row += 1
      (sign, style) = mark(app.verdict(booking, request))
      frame.put(panel_left + 1 - sign.char_count() / 2, row, sign, style)
      frame.put(panel_left + 4, row, request.wording, plain)
    }

    row += 2
  }
}

table describe(pose: Pose) -> Str {
  :standing  => "stands up"
  :falling   => "falls"
  :held_down => "held down by longer hair"
  :sprung    => "the cowlick has sprung!"
}

table symbol(pose: Pose) -> Str {
  :standing  => "↑"
  :falling   => "↓"
  :held_down => "_"
  :sprung    => "?"
}

// Draws a table with a column for each lock, and a line about the one that's selected.
fn draw_locks(edit frame: Frame, app: App, picture: Picture) {
  for row, title in ["lock", "mm", "a day"] { frame.put(panel_left, locks_top + row, title, muted) }

  for lock in Lock.all {
    cells = [
      "{symbol(picture.pose_of(lock))}{Int(lock) + 1}",
      "{app.haircut.length_on(app.day, lock)}",
      "+{app.haircut.hair.growth_of(lock)}",
    ]
    for row, cell in cells {
      style = Style { bold: row == 0, reverse: lock == app.selected }
      frame.put(panel_left + 6 + 4 * Int(lock), locks_top + row, cell.pad_start(3), style)
    }
  }

  about = "{app.selected.title}: {describe(picture.pose_of(app.selected))}"
  frame.put(panel_left, locks_top + 3, about, plain)
}
