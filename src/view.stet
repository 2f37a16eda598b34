// What the screen shows, and what each key does.
import extra/term_ui as ui
import extra/tui { Frame, Style }
import ./app { App }
import ./hair { Lock }

// This runs again after every key or timer, so change the state only inside a handler.
pub fn show(edit app: App) {
  ui.canvas((edit frame) => {
    frame.put(0, 0, if app.is_in_chair() { "In the chair" } else { "Day {app.day}" }, Style {})
    draw_locks(edit frame, 0, 2, app)
    if app.refusal is some(refusal) { frame.put(0, 7, refusal.message, Style {}) }
  })

  handle_keys(edit app)
}

fn handle_keys(edit app: App) {
  for lock in Lock.all {
    if ui.is_pressed(:char(Char(u8(Int('1') + Int(lock))))) { app.select(lock) }
  }

  if ui.is_pressed(:down) { app.select_next() }
  if ui.is_pressed(:up) { app.select_previous() }
  if ui.is_pressed(:char(' ')) { app.snip() }
  if ui.is_pressed(:char('u')) { app.take_back_snip() }
  if ui.is_pressed(:right) { app.step_forward() }
  if ui.is_pressed(:left) { app.step_back() }
  if ui.is_pressed(:char('r')) { app.rewind() }
  if ui.is_pressed(:char('q')) { ui.quit() }
}

// Draws a table with a column for each lock.
fn draw_locks(edit frame: Frame, left: Int, top: Int, app: App) {
  for row, heading in ["lock", "mm", "a day"] {
    frame.put(left, top + row, heading, Style { dim: true })
  }

  for lock in Lock.all {
    cells = [
      "{Int(lock) + 1}",
      "{app.haircut.length_on(app.day, lock)}",
      "+{app.haircut.hair.growth_of(lock)}",
    ]
    for row, cell in cells {
      style = Style { bold: row == 0, reverse: lock == app.selected }
      frame.put(left + 6 + 4 * Int(lock), top + row, cell.pad_start(3), style)
    }
  }
}
