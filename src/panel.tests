import random
import ./hair { Haircut }
import ./request { Request }
import ./samples { game_on_day, recut, step_to }
import ./sight { Sight }
import ./typing { right }

fn expect_signs_to_match(sight: Sight, signs: Str) {
  for lock in Lock.all {
    is_curl = signs.contains("?{number_of(lock)}")
    expect is_curl == sight.curled.has(lock)
    expect (is_curl or signs.contains("↑{number_of(lock)}")) == sight.upright.has(lock)
  }
}

// Checks today's marks against the head that's drawn beside them.
fn check_marks(edit app: App, has_colors: Bool) -> Sight {
  booking = app.todays_booking() else panic("nothing is judged today")
  frame = play(edit app, "", has_colors)
  sight = if has_colors {
    palette = looks.palette(app.seed, app.number, false, booking.occasion)
    Sight.of_colors(frame, palette, app.haircut.hair.streak, top: 1)
  } else {
    Sight.of_characters(frame, top: 1)
  }

  screen = frame.text()
  lines = screen.lines()
  expect_signs_to_match(sight, lines[locks_top])
  top = lines.find_where(line => line.contains(heading(booking))) else panic("no heading")
  for at, request in booking.requests {
    expect lines[top + 1 + at].contains(
      "{if sight.meets(request) { "✓" } else { "✗" }}  {request.wording}"
    )
  }

  sight
}

test "the screen says how the selected lock lies" {
  expect screen_after("").contains("fringe: falls")
  expect screen_after("2    ").contains("forelock: sprung up!")
  expect screen_after("5      ").contains("back: held down")
  expect screen_after("2      ").contains("forelock: stands up")
}

test "a request is marked once its day is seen, and the mark is put in brackets by a recut" {
  expect screen_after(right.repeat(6)).contains(" ·  Hair off the collar")
  week = right.repeat(7)
  expect screen_after(week).contains(" ✗  Hair off the collar")
  expect screen_after("{week}r").contains(" ✗  Hair off the collar")
  expect screen_after("{week}r ").contains("(✗) Hair off the collar")
}

test "the last sliver of an ear is drawn in characters" {
  var app = App.new(98, 3)
  step_to(edit app, 6)
  expect check_marks(edit app, has_colors: false).meets(:ear_peeking)
}

test "the last sliver of an eye is drawn in characters" {
  var app = game_on_day(87, 2, [80, 100, 10, 100, 50, 50, 10, 40, 30], 3)
  expect not check_marks(edit app, has_colors: false).meets(:eye_hidden)
}

test "the marks agree with what's drawn on the screen, in color and in characters" {
  set_time_limit(120s)
  has_colors = each(true, false)
  var rng = random.new(5), outcomes = Set<(Request, Bool)>()
  for number in 1..=60 {
    var app = App.new(9, number)
    for is_solution in [true, false, false] {
      var haircut = Haircut.uncut(app.customer.hair())
      for lock in Lock.all { haircut.trim_to(lock, 10 + 10 * rng.below(10)) }
      recut(edit app, if is_solution { copy app.customer.solution } else { haircut })
      for booking in copy app.customer.bookings {
        step_to(edit app, booking.day)
        sight = check_marks(edit app, has_colors)
        for request in booking.requests { outcomes.add((request, sight.meets(request))) }
      }
    }
  }

  // Every request was seen both met and missed.
  expect outcomes.size == 2 * Request.all.size
}
