import random
import extra/tui { Color }
import ./hair { Haircut }
import ./request { Request }
import ./samples { game_on_day, recut, step_to }
import ./save_file { Status }
import ./shift { Shift }
import ./sight { Sight }
import ./typing { down, escape, keys_for_solution, left, right, up }

// A free game or a shift.
trait Game {
  show_on(edit self, edit provider: ui.ViewProvider, edit screen: Screen, status: Status)
}

App is Game {
  fn show_on(edit self, edit provider: ui.ViewProvider, edit screen: Screen, _status: Status) {
    with ui.View = edit provider { show(edit screen, edit self) }
  }
}

Shift is Game {
  fn show_on(edit self, edit provider: ui.ViewProvider, edit screen: Screen, status: Status) {
    with ui.View = edit provider { show_shift(edit screen, edit self, status) }
  }
}

// Stands in for a terminal, and stays open from one key to the next.
type Window { session: ui.Session, screen: Screen }

fn Window.new(size: (Int, Int) = (80, 24), has_colors: Bool = true) -> Window {
  Window { session: ui.Session.new(size), screen: Screen(has_colors) }
}

fn Window.send_keys(edit self, keys: Str) { @session.send_keys(keys, uses_alt: false) }

fn Window.render(edit self, edit game: any Game, status: Status = :saved) -> Frame {
  @session.render((edit provider) => game.show_on(edit provider, edit @screen, status))
}

// Types these keys in a new window, and returns what it then shows.
fn play(edit game: any Game, keys: Str, has_colors: Bool = true) -> Frame {
  var window = Window(has_colors: has_colors)
  window.send_keys(keys)
  window.render(edit game)
}

// This customer's locks are 160, 100, 140, 140, 90, 150, 160, 130 and 140 mm long. The first two
// grow by 3 and 4 a day, and the second is a cowlick at 60.
fn first_game() -> App { App.new(1, 1) }

// Returns the text on the screen after these keys are typed.
fn screen_after(keys: Str) -> Text {
  var app = first_game()
  play(edit app, keys).text()
}

test "the screen says how the selected lock lies" {
  expect screen_after("").contains("fringe: falls")
  expect screen_after("2    ").contains("forelock: sprung up!")
  expect screen_after("5      ").contains("back: held down")
  expect screen_after("2      ").contains("forelock: stands up")
}

test "a small terminal asks for more room" {
  var app = first_game(), window = Window(each((79, 24), (80, 23), (30, 2)))
  expect window.render(edit app).text().contains("Please enlarge to 80x24.")
}

test "no key changes the game while the terminal is too small to show it" {
  var app = first_game(), window = Window()
  window.send_keys(each(" ", " {right}", "?", keys_for_solution(app.customer) + right.repeat(30)))
  _ = window.render(edit app)
  window.session.resize(each((60, 20), (79, 24), (80, 23)))
  before = (app, window.screen)
  for key in [" ", "u", "h", "r", "n", "?", "2", "\r", escape, up, down, left, right] {
    window.send_keys(key)
    expect window.render(edit app).text().trim() == "Please enlarge to 80x24.\nq quits."
    expect (app, window.screen) == before
  }
}

test "the game waits while the terminal is too small, and goes on once it's enlarged" {
  var app = first_game(), window = Window()
  window.send_keys("\r")
  screen = window.render(edit app).text()

  window.session.resize((60, 20))
  window.send_keys("r ")
  for _ in 0..3 {
    _ = window.render(edit app)
    window.session.advance(day_time)
  }

  window.session.resize((80, 24))
  expect window.render(edit app).text() == screen
  window.session.advance(day_time)
  expect window.render(edit app).text().contains("Day 2 ")
  window.send_keys("r ")
  expect window.render(edit app).text().contains("150 100")
}

test "a request is marked once its day is seen, and the mark is put in brackets by a recut" {
  expect screen_after(right.repeat(6)).contains(" ·  Hair off the collar")
  week = right.repeat(7)
  expect screen_after(week).contains(" ✗  Hair off the collar")
  expect screen_after("{week}r").contains(" ✗  Hair off the collar")
  expect screen_after("{week}r ").contains("(✗) Hair off the collar")
}

test "the customer gives an order, and then says how each occasion went" {
  expect screen_after("").contains("Priya: Make me tidy next week and splendid in a month.")
  expect screen_after(right.repeat(7)).contains("Oh no! I asked for hair off the collar.")
  expect screen_after(right.repeat(30)).contains("I look splendid!")
  expect not screen_after(right).contains("Priya")
}

test "the timeline shows today and the occasions" {
  expect screen_after("").contains("In the chair ●──────────────◆──")
  expect screen_after(right.repeat(8)).contains("Day 8        ━━━━━━━━━━━━━━━◆━●──")
}

test "? shows all of the help, which takes the keys until it's closed" {
  expect screen_after("?").contains("Under 50 mm") and screen_after("?").contains("Esc closes this")
  expect screen_after("? {each("?", "\r", escape)}") == screen_after("")
}

fn expect_signs_to_match(sight: Sight, signs: Str) {
  for lock in Lock.all {
    is_curl = signs.contains("?{number_of(lock)}")
    expect is_curl == sight.curled.has(lock)
    expect (is_curl or signs.contains("↑{number_of(lock)}")) == sight.upright.has(lock)
  }
}

// Checks today's marks against the head that's drawn beside them.
fn check_marks(edit app: App, has_colors: Bool) -> Sight {
  booking = app.todays_booking() else panic("nothing is judged today")
  frame = play(edit app, "", has_colors)
  sight = if has_colors {
    palette = looks.palette(app.seed, app.number, false, booking.occasion)
    Sight.of_colors(frame, palette, app.haircut.hair.streak, top: 1)
  } else {
    Sight.of_characters(frame, top: 1)
  }

  screen = frame.text()
  lines = screen.lines()
  expect_signs_to_match(sight, lines[locks_top])
  top = lines.find_where(line => line.contains(heading(booking))) else panic("no heading")
  for at, request in booking.requests {
    expect lines[top + 1 + at].contains(
      "{if sight.meets(request) { "✓" } else { "✗" }}  {request.wording}"
    )
  }

  sight
}

test "the last sliver of an ear is drawn in characters" {
  var app = App.new(98, 3)
  step_to(edit app, 6)
  expect check_marks(edit app, has_colors: false).meets(:ear_peeking)
}

test "the last sliver of an eye is drawn in characters" {
  var app = game_on_day(87, 2, [80, 100, 10, 100, 50, 50, 10, 40, 30], 3)
  expect not check_marks(edit app, has_colors: false).meets(:eye_hidden)
}

test "the marks agree with what's drawn on the screen, in color and in characters" {
  set_time_limit(120s)
  has_colors = each(true, false)
  var rng = random.new(5), outcomes = Set<(Request, Bool)>()
  for number in 1..=60 {
    var app = App.new(9, number)
    for is_solution in [true, false, false] {
      var haircut = Haircut.uncut(app.customer.hair())
      for lock in Lock.all { haircut.trim_to(lock, 10 + 10 * rng.below(10)) }
      recut(edit app, if is_solution { copy app.customer.solution } else { haircut })
      for booking in copy app.customer.bookings {
        step_to(edit app, booking.day)
        sight = check_marks(edit app, has_colors)
        for request in booking.requests { outcomes.add((request, sight.meets(request))) }
      }
    }
  }

  // Every request was seen both met and missed.
  expect outcomes.size == 2 * Request.all.size
}
