// Puts a game on the screen, and gives it the keys. The parts draw the screen's pieces.
part head, help, keys, layout, panel, shift_view

import extra/term_ui as ui
import extra/tui { Frame, Style }
import ./app { App }
import ./hair { Lock }
import ./looks
import ./paint
import ./picture { Picture }

// What's known about the screen apart from the game. None of it is saved.
pub type Screen { has_colors: Bool, is_showing_help: Bool = false }

pub fn Screen.new(has_colors: Bool) -> Screen { Screen { has_colors } }

// This runs again after every key or timer, so change the state only inside a handler.
pub fn show(edit screen: Screen, edit app: App) {
  show_if_room(() => {
    show_centered(() => draw_free_game(app, screen.has_colors))
    on_move(app.is_running, move => app.make(move))
    offer_help(edit screen.is_showing_help, help)
  })
}

fn show_if_room(notice: Str = "", show_game: fn()) {
  ui.with_size((columns, rows) => {
    if columns < screen_columns or rows < screen_rows { ask_for_room(notice) } else { show_game() }
  })

  if ui.is_pressed(:char('q')) { ui.quit() }
}

// This isn't given the game, so nothing can happen to hair that the player can't see.
fn ask_for_room(notice: Str) {
  ui.label("Please enlarge to {screen_columns}x{screen_rows}.", style: warning)
  ui.label("q quits. {notice}")
}

fn show_centered(draw: fn() -> Frame) {
  ui.canvas((edit frame) => {
    (left, top) = ((frame.columns - screen_columns) / 2, (frame.rows - screen_rows) / 2)
    frame.put_frame(left, top, draw())
  })
}

fn draw_free_game(app: App, has_colors: Bool) -> Frame {
  var frame = draw_game(app, has_colors)
  draw_title(edit frame, "customer {app.number}, seed {app.seed}")
  draw_status(edit frame, app, "the next customer")
  draw_keys(edit frame, free_keys)
  frame
}
