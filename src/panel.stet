// The panel beside the head: the requests with their marks, and the table of locks.
part of view

import ./app { Verdict }
import ./booking { Booking }
import ./hair { Hair, snip_length }
import ./strokes { Pose }

table mark(verdict: Verdict) -> (Str, Style) {
  :unseen          => ("·", muted)
  :current(true)   => ("✓", good)
  :current(false)  => ("✗", bad)
  :outdated(true)  => ("(✓)", muted)
  :outdated(false) => ("(✗)", muted)
}

fn heading(booking: Booking) -> Text {
  "Day {booking.day}: {booking.occasion.title}, {booking.occasion.look}"
}

fn draw_bookings(edit frame: Frame, app: App) {
  var row = bookings_top
  for booking in app.customer.bookings {
    frame.put(panel_left, row, heading(booking), Style {
      bold: true,
      reverse: booking.day == app.day,
    })

    for request in booking.requests {
      row += 1
      (sign, style) = mark(app.verdict(booking, request))
      frame.put(panel_left + 1 - sign.char_count() / 2, row, sign, style)
      frame.put(panel_left + 4, row, request.wording, plain)
    }

    row += 2
  }
}

table describe(pose: Pose) -> Str {
  :standing  => "stands up"
  :falling   => "falls"
  :held_down => "held down"
  :sprung    => "sprung up!"
}

table symbol(pose: Pose) -> Str {
  :standing  => "↑"
  :falling   => "↓"
  :held_down => "_"
  :sprung    => "?"
}

// Draws a table with a column for each lock, with a line about the selected one above it.
fn draw_locks(edit frame: Frame, app: App, picture: Picture) {
  for row, title in ["lock", "mm", "a day"] { frame.put(panel_left, locks_top + row, title, muted) }

  for lock in Lock.all {
    cells = [
      "{symbol(picture.pose_of(lock))}{number_of(lock)}",
      "{app.haircut.length_on(app.day, lock)}",
      "+{app.haircut.hair.growth_of(lock)}",
    ]
    for row, cell in cells {
      style = Style { bold: row == 0, reverse: lock == app.selected }
      frame.put(panel_left + 6 + 4 * Int(lock), locks_top + row, cell.pad_start(3), style)
    }
  }

  var about = "{app.selected.title}: {describe(picture.pose_of(app.selected))}"
  if app.hint(app.selected) is some(length) { about.add(" (cut to {length})") }
  frame.put(panel_left, locks_top - 1, about, selection)
  frame.put(panel_left, locks_top + 3, quirks(app.haircut.hair), muted)
}

fn quirks(hair: Hair) -> Text {
  (from, to) = (hair.awkward_length, hair.awkward_length + snip_length - 1)
  cowlick = "{number_of(hair.cowlick)} is a cowlick at {from}-{to} mm"
  if hair.streak is some(lock) { "{cowlick}, {number_of(lock)} is white" } else { cowlick }
}

fn number_of(lock: Lock) -> Int { Int(lock) + 1 }
