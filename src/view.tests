// A Session runs the view with no terminal.
import ./hair { Hair }

const up = "\x1b[A"
const down = "\x1b[B"
const right = "\x1b[C"
const left = "\x1b[D"

fn new_game() -> App {
  App.new(Hair { lengths: [100; 9], growth: [2; 9], cowlick: :crown, awkward_length: 70 })
}

fn render(edit session: ui.Session, edit app: App) -> Frame {
  session.render((edit provider) => with ui.View = edit provider { show(edit app) })
}

// Returns the text on the screen after these keys are typed.
fn screen_after(keys: Str) -> Text {
  var app = new_game(), session = ui.Session.new((80, 24))
  session.send_keys(keys)
  render(edit session, edit app).text()
}

test "Space snips the lock that a digit or an arrow picked" {
  expect screen_after(" 3  ").contains(" 90 100  80 100")
  expect screen_after("{down} {up}{up} ").contains("100  90 100 100 100 100 100 100  90")
}

test "u takes a snip back" {
  expect screen_after("  u").contains(" 90 100")
  expect screen_after("u").contains("as long as it was")
}

test "the arrows step through the days, and r rewinds with the haircut kept" {
  expect screen_after(" {right}{right}{right}{left}").contains(" 94 104")
  expect screen_after(" {right}r{left}") == screen_after(" ")
}

test "nothing can be cut or put back after the day in the chair" {
  screen = screen_after(" {right}{each(" ", "u")}")
  expect screen.contains(" 92 102") and screen.contains("only cut in the chair")
}

test "the screen says how the selected lock lies" {
  expect screen_after("").contains("fringe: falls")
  expect screen_after("4   ").contains("crown: the cowlick has sprung!")
  expect screen_after("5      ").contains("back: held down")
  expect screen_after("4      ").contains("crown: stands up")
}

test "a small terminal asks for more room" {
  var app = new_game(), session = ui.Session.new(each((79, 24), (80, 23), (30, 2)))
  expect render(edit session, edit app).text().contains("Please enlarge to 80x24.")
}
