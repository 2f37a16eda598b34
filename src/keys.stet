// What each key does, and the rows at the bottom of the screen that say so.
part of view

import ./app { Move }
import ./tips { hint_price }

// How long a day lasts while the days run by themselves.
const day_time = 80ms

// Calls `make` if a key or the passing of a day calls for a move.
fn on_move(is_running: Bool, make: fn(Move)) {
  if is_running and ui.every("growth", day_time) { make(:run_one_day) }
  for lock in Lock.all {
    if ui.is_pressed(:char(Char(u8(Int('0') + number_of(lock))))) { make(:select(lock)) }
  }

  if ui.is_pressed(:down) { make(:select_next) }
  if ui.is_pressed(:up) { make(:select_previous) }
  if ui.is_pressed(:escape) { make(:put_out_light) }
  if ui.is_pressed(:char(' ')) { make(:snip) }
  if ui.is_pressed(:char('u')) { make(:take_back_snip) }
  if ui.is_pressed(:char('h')) { make(:ask_for_hint) }
  if ui.is_pressed(:right) { make(:step_forward) }
  if ui.is_pressed(:left) { make(:step_back) }
  if ui.is_pressed(:enter) { make(:go_on) }
  if ui.is_pressed(:char('r')) { make(:rewind) }
  if ui.is_pressed(:char('n')) { make(:call_next) }
}

// `in_brief` stands in for `action` in a row that's short of room.
table Legend      | key: Str | action: Str                 | in_brief: Str? {
  pick            | "↑↓ 1-9" | "pick a lock"               | none
  snip            | "Space"  | "snip 10 mm"                | none
  take_back       | "u"      | "take a snip back"          | none
  free_hint       | "h"      | "hint"                      | none
  paid_hint       | "h"      | "hint (costs {hint_price})" | none
  step            | "←→"     | "step a day"                | "day"
  run             | "Enter"  | "next occasion"             | "run"
  rewind          | "r"      | "rewind"                    | none
  rewind_to_chair | "r"      | "rewind to the chair"       | none
  next_shift      | "s"      | "next shift"                | none
  help            | "?"      | "help"                      | none
  quit            | "q"      | "quit"                      | none
}

type KeyRows = (List<Legend>, List<Legend>)

const free_keys: KeyRows =
  ([:pick, :snip, :take_back, :free_hint, :help], [:step, :run, :rewind_to_chair, :quit])

const shift_keys: KeyRows =
  ([:pick, :snip, :take_back, :paid_hint], [:step, :run, :rewind, :help, :quit])

const till_keys: KeyRows = ([:next_shift, :help, :quit], [])

// The notice shares the last row, which the help never covers.
fn draw_keys(edit frame: Frame, rows: KeyRows, notice: Str = "") {
  notice_left = screen_columns - notice.size
  draw_key_row(edit frame, keys_top, rows.0, room: screen_columns)
  draw_key_row(edit frame, keys_top + 1, rows.1, room: notice_left)
  frame.put(notice_left, keys_top + 1, notice, bad)
}

// This counts the gap before the next key.
fn width_of(key: Str, action: Str) -> Int { key.char_count() + action.size + 4 }

fn draw_key_row(edit frame: Frame, row: Int, legends: [Legend], room: Int) {
  fits = legends.sum(legend => width_of(legend.key, legend.action)) <= room
  var column = 0
  for legend in legends {
    action = if fits { legend.action } else { legend.in_brief else legend.action }
    frame.put(column, row, legend.key, accent)
    frame.put(column + legend.key.char_count() + 1, row, action, muted)
    column += width_of(legend.key, action)
  }
}
