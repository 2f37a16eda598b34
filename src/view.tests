// The helpers here are for the tests of the view's parts too.
import ./samples { serve }
import ./save_file { Status }
import ./shift { Shift }
import ./typing { down, escape, keys_for_solution, left, right, up }

// A free game or a shift.
trait Game {
  show_on(edit self, edit provider: ui.ViewProvider, edit screen: Screen, status: Status)
}

App is Game {
  fn show_on(edit self, edit provider: ui.ViewProvider, edit screen: Screen, _status: Status) {
    with ui.View = edit provider { show(edit screen, edit self) }
  }
}

Shift is Game {
  fn show_on(edit self, edit provider: ui.ViewProvider, edit screen: Screen, status: Status) {
    with ui.View = edit provider { show_shift(edit screen, edit self, status) }
  }
}

// Stands in for a terminal, and stays open from one key to the next.
type Window { session: ui.Session, screen: Screen }

fn Window.new(size: (Int, Int) = (80, 24), has_colors: Bool = true) -> Window {
  Window { session: ui.Session.new(size), screen: Screen(has_colors) }
}

fn Window.send_keys(edit self, keys: Str) { @session.send_keys(keys, uses_alt: false) }

fn Window.render(edit self, edit game: any Game, status: Status = :saved) -> Frame {
  @session.render((edit provider) => game.show_on(edit provider, edit @screen, status))
}

// Types these keys in a new window, and returns what it then shows.
fn play(edit game: any Game, keys: Str, has_colors: Bool = true) -> Frame {
  var window = Window(has_colors: has_colors)
  window.send_keys(keys)
  window.render(edit game)
}

// This customer's locks are 160, 100, 140, 140, 90, 150, 160, 130 and 140 mm long. The first two
// grow by 3 and 4 a day, and the second is a cowlick at 60.
fn first_game() -> App { App.new(1, 1) }

fn closed_shift() -> Shift {
  var shift = Shift.new(1)
  for number in 1..=6 { serve(edit shift, hints: number, tries: 7 - number) }
  shift
}

// Returns the text on the screen after these keys are typed.
fn screen_after(keys: Str) -> Text {
  var app = first_game()
  play(edit app, keys).text()
}

test "a small terminal asks for more room" {
  var app = first_game(), window = Window(each((79, 24), (80, 23), (30, 2)))
  expect window.render(edit app).text().contains("Please enlarge to 80x24.")
}

test "no key changes the game while the terminal is too small to show it" {
  var app = first_game(), window = Window()
  window.send_keys(each(" ", " {right}", "?", keys_for_solution(app.customer) + right.repeat(30)))
  _ = window.render(edit app)
  window.session.resize(each((60, 20), (79, 24), (80, 23)))
  before = (app, window.screen)
  for key in [" ", "u", "h", "r", "n", "?", "2", "\r", escape, up, down, left, right] {
    window.send_keys(key)
    expect window.render(edit app).text().trim() == "Please enlarge to 80x24.\nq quits."
    expect (app, window.screen) == before
  }
}

test "the game waits while the terminal is too small, and goes on once it's enlarged" {
  var app = first_game(), window = Window()
  window.send_keys("\r")
  screen = window.render(edit app).text()

  window.session.resize((60, 20))
  window.send_keys("r ")
  for _ in 0..3 {
    _ = window.render(edit app)
    window.session.advance(day_time)
  }

  window.session.resize((80, 24))
  expect window.render(edit app).text() == screen
  window.session.advance(day_time)
  expect window.render(edit app).text().contains("Day 2 ")
  window.send_keys("r ")
  expect window.render(edit app).text().contains("150 100")
}
