// What a shift adds to the screen: the score, the notice of a failed save and the till.
part of view

import ./save_file { Status }
import ./shift { Shift, customer_count, rank, top_total }

table notice_of(status: Status) -> Str {
  :saved        => ""
  :failed       => "Not saved"
  :file_changed => "Not saved: the file has changed"
}

pub fn show_shift(edit screen: Screen, edit shift: Shift, status: Status) {
  notice = notice_of(status)
  show_if_room(notice, () => {
    show_centered(() => {
      var frame = draw_shift(shift, screen.has_colors)
      draw_keys(edit frame, if shift.app is none { till_keys } else { shift_keys }, notice)
      frame
    })

    on_move(shift.app?.is_running == true, move => shift.make(move))
    if ui.is_pressed(:char('s')) { shift.start_next() }
    postscript = if shift.app is none { "Then s starts the next shift." } else { "" }
    offer_help(edit screen.is_showing_help, "{help}\n\n{help_on_tips}", postscript)
  })
}

fn draw_shift(shift: Shift, has_colors: Bool) -> Frame {
  app = shift.app else return draw_till(shift)
  tally = app.tally()
  var frame = draw_game(app, has_colors)
  draw_title(
    edit frame,
    "customer {app.number} of {customer_count}, seed {app.seed}",
    "{tally.tries.with_noun("try", "tries")}, tip {tally.tip()}, takings {shift.takings()}",
  )

  draw_status(
    edit frame,
    app,
    if app.number < customer_count { "the next customer" } else { "the till" },
  )
  frame
}

const till_left = 25
const till_top = 4

fn till_row(name: Str, hints: Str, tries: Str, tip: Str) -> Text {
  "{name.pad_end(8)} {hints.pad_start(7)} {tries.pad_start(7)} {tip.pad_start(5)}"
}

fn draw_till(shift: Shift) -> Frame {
  var lines: List<(Text, Style)> = [
    ("The till", strong),
    ("", plain),
    (till_row("customer", "hints", "tries", "tip"), muted),
  ]
  for at, tally in shift.paid {
    name = looks.name(shift.seed, at + 1)
    lines.push((till_row(name, "{tally.hints}", "{tally.tries}", "{tally.tip()}"), plain))
  }

  lines.push(("", plain))
  lines.push(("Total: {shift.takings()} of {top_total}", strong))
  lines.push(("Rank: {rank(shift.takings())}", good))
  lines.push(("Best: {shift.best()}", plain))

  var frame = Frame.new((screen_columns, screen_rows))
  draw_title(edit frame, "closing time, seed {shift.seed}")
  for row, (line, style) in lines { frame.put(till_left, till_top + row, line, style) }
  frame
}
