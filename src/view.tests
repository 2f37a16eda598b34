// A Session runs the view with no terminal.
import random
import ./hair { Haircut }
import ./request { Request }
import ./samples { recut, step_to }
import ./sight { Sight }

const up = "\x1b[A"
const down = "\x1b[B"
const right = "\x1b[C"
const left = "\x1b[D"

fn render(edit session: ui.Session, edit app: App, has_colors: Bool = true) -> Frame {
  session.render((edit provider) => with ui.View = edit provider { show(edit app, has_colors) })
}

fn play(edit app: App, keys: Str, has_colors: Bool = true) -> Frame {
  var session = ui.Session.new((80, 24))
  session.send_keys(keys)
  render(edit session, edit app, has_colors)
}

// This customer's locks are 160, 100, 140, 140, 90, 150, 160, 130 and 140 mm long. The first two
// grow by 3 and 4 a day, and the second is a cowlick at 60.
fn first_game() -> App { App.new(1, 1) }

// Returns the text on the screen after these keys are typed.
fn screen_after(keys: Str) -> Text {
  var app = first_game()
  play(edit app, keys).text()
}

fn keys_for_solution(app: App) -> Text {
  Lock.all
    .map(lock => "{Int(lock) + 1}" + " ".repeat(app.customer.solution.snips_of(lock)))
    .join("")
}

test "Space snips the lock that a digit or an arrow picked" {
  expect screen_after(" 3  ").contains("150 100 120 140")
  expect screen_after("{down} {up}{up} ").contains("160  90 140 140  90 150 160 130 130")
}

test "u takes a snip back" {
  expect screen_after("  u").contains("150 100")
  expect screen_after("u").contains("as long as it was")
}

test "the arrows step through the days, and r rewinds with the haircut kept" {
  expect screen_after(" {right}{right}{right}{left}").contains("156 108")
  expect screen_after(" {right}r{left}") == screen_after(" ")
}

test "the days end at the last occasion" {
  expect screen_after(right.repeat(31)) == screen_after(right.repeat(30))
}

test "nothing can be cut or put back after the day in the chair" {
  screen = screen_after(" {right}{each(" ", "u")}")
  expect screen.contains("153 104") and screen.contains("only cut in the chair")
}

test "the screen says how the selected lock lies" {
  expect screen_after("").contains("fringe: falls")
  expect screen_after("2    ").contains("forelock: sprung up!")
  expect screen_after("5      ").contains("back: held down")
  expect screen_after("2      ").contains("forelock: stands up")
}

test "a small terminal asks for more room" {
  var app = first_game(), session = ui.Session.new(each((79, 24), (80, 23), (30, 2)))
  expect render(edit session, edit app).text().contains("Please enlarge to 80x24.")
}

test "no key changes the game while the terminal is too small to show it" {
  var app = first_game(), session = ui.Session.new(each((60, 20), (79, 24), (80, 23)))
  _ = play(edit app, each(" ", " {right}", "?", keys_for_solution(app) + right.repeat(30)))
  before = copy app
  for key in [" ", "u", "h", "r", "n", "?", "2", "\r", "\x1b", up, down, left, right] {
    session.send_keys(key)
    expect render(edit session, edit app).text().trim() == "Please enlarge to 80x24.\nq quits."
    expect app == before
  }
}

test "the game waits while the terminal is too small, and goes on once it's enlarged" {
  var app = first_game(), session = ui.Session.new((80, 24))
  session.send_keys("\r")
  screen = render(edit session, edit app).text()

  session.resize((60, 20))
  session.send_keys("r ")
  for _ in 0..3 {
    _ = render(edit session, edit app)
    session.advance(day_time)
  }

  session.resize((80, 24))
  expect render(edit session, edit app).text() == screen
  session.advance(day_time)
  expect render(edit session, edit app).text().contains("Day 2 ")
  session.send_keys("r ")
  expect render(edit session, edit app).text().contains("150 100")
}

test "a request is marked once its day is seen, and the mark is put in brackets by a recut" {
  expect screen_after(right.repeat(6)).contains(" ·  Hair off the collar")
  week = right.repeat(7)
  expect screen_after(week).contains(" ✗  Hair off the collar")
  expect screen_after("{week}r").contains(" ✗  Hair off the collar")
  expect screen_after("{week}r ").contains("(✗) Hair off the collar")
}

test "every customer can be delighted from the keyboard, and then the next comes in" {
  set_time_limit(120s)
  var app = App.new(each(0..3), 1)
  for number in 1..=6 {
    _ = play(edit app, keys_for_solution(app) + right.repeat(app.customer.last_day() - 1))
    expect play(edit app, "n").text().contains("isn't happy yet") and app.number == number
    expect play(edit app, right).text().contains("Press n for the next customer")
    _ = play(edit app, "n")
    expect app.number == number + 1 and app.is_in_chair() and not app.is_delighted()
  }
}

test "the customer gives an order, and then says how each occasion went" {
  expect screen_after("").contains("Priya: Make me tidy next week and splendid in a month.")
  expect screen_after(right.repeat(7)).contains("Oh no! I asked for hair off the collar.")
  expect screen_after(right.repeat(30)).contains("I look splendid!")
  expect not screen_after(right).contains("Priya")
}

test "the timeline shows today and the occasions" {
  expect screen_after("").contains("In the chair ●──────────────◆──")
  expect screen_after(right.repeat(8)).contains("Day 8        ━━━━━━━━━━━━━━━◆━●──")
}

test "Enter lets the days run until the next occasion, unless an arrow or r stops them" {
  (stop, last_day) = each(("", 7), (right, 4), (left, 2), ("r", 0))
  var app = first_game(), session = ui.Session.new((80, 24))
  session.send_keys("\r")
  for beat in 0..20 {
    if beat == 3 { session.send_keys(stop) } else if beat > 0 { session.advance(day_time) }
    _ = render(edit session, edit app)
    if beat < 3 { expect app.day == beat + 1 }
  }

  expect app.day == last_day and not app.is_running
}

test "a second Enter skips to the occasion, and one after the last goes back to the chair" {
  expect screen_after("\r\r") == screen_after(right.repeat(7))
  expect screen_after("\r\r\r\r") == screen_after(right.repeat(30))
  expect screen_after("\r\r\r\r\r") == screen_after(right.repeat(30) + "r")
}

test "h gives a length for the selected lock alone, and cuts nothing" {
  expect screen_after("h").contains("fringe: falls (cut to 30)")
  expect screen_after("h").contains("160 100")
  expect not screen_after("h2").contains("cut to")
  expect screen_after("h21") == screen_after("h")
}

test "? shows all of the help, which takes the keys until it's closed" {
  expect screen_after("?").contains("Under 50 mm") and screen_after("?").contains("Esc closes this")
  expect screen_after("? {each("?", "\r", "\x1b")}") == screen_after("")
}

fn expect_signs_to_match(sight: Sight, signs: Str) {
  for lock in Lock.all {
    is_curl = signs.contains("?{number_of(lock)}")
    expect is_curl == sight.curled.has(lock)
    expect (is_curl or signs.contains("↑{number_of(lock)}")) == sight.upright.has(lock)
  }
}

// Checks today's marks against the head that's drawn beside them.
fn check_marks(edit app: App, has_colors: Bool) -> Sight {
  booking = app.todays_booking() else panic("nothing is judged today")
  frame = play(edit app, "", has_colors)
  sight = if has_colors {
    palette = looks.palette(app.seed, app.number, false, booking.occasion)
    Sight.of_colors(frame, palette, app.haircut.hair.streak, top: 1)
  } else {
    Sight.of_characters(frame, top: 1)
  }

  lines = frame.text().lines().map(line => Text(line))
  expect_signs_to_match(sight, lines[locks_top])
  top = lines.find_where(line => line.contains(heading(booking))) else panic("no heading")
  for at, request in booking.requests {
    expect lines[top + 1 + at].contains(
      "{if sight.meets(request) { "✓" } else { "✗" }}  {request.wording}"
    )
  }

  sight
}

test "the last sliver of an ear is drawn in characters" {
  var app = App.new(98, 3)
  step_to(edit app, 6)
  expect check_marks(edit app, has_colors: false).meets(:ear_peeking)
}

test "the last sliver of an eye is drawn in characters" {
  var app = App.new(87, 2), haircut = copy app.haircut
  for at, length in [80, 100, 10, 100, 50, 50, 10, 40, 30] { haircut.trim_to(Lock.all[at], length) }
  recut(edit app, haircut)
  step_to(edit app, 3)
  expect not check_marks(edit app, has_colors: false).meets(:eye_hidden)
}

test "the marks agree with what's drawn on the screen, in color and in characters" {
  set_time_limit(120s)
  has_colors = each(true, false)
  var rng = random.new(5), outcomes = Set<(Request, Bool)>()
  for number in 1..=60 {
    var app = App.new(9, number)
    for is_solution in [true, false, false] {
      var haircut = Haircut.uncut(app.customer.hair())
      for lock in Lock.all { haircut.trim_to(lock, 10 + 10 * rng.below(10)) }
      recut(edit app, if is_solution { copy app.customer.solution } else { haircut })
      for booking in copy app.customer.bookings {
        step_to(edit app, booking.day)
        sight = check_marks(edit app, has_colors)
        for request in booking.requests { outcomes.add((request, sight.meets(request))) }
      }
    }
  }

  // Every request was seen both met and missed.
  expect outcomes.size == 2 * Request.all.size
}

test "no keys break the game, or change the hair outside the chair" (choices: List<u8>) {
  var app = first_game(), session = ui.Session.new((80, 24))
  _ = render(edit session, edit app)
  for choice in choices.first_items(40) {
    before = copy app
    events = session.active_events()
    session.send_event(events[choice % events.size])
    _ = render(edit session, edit app)
    if before.number == app.number and not before.is_in_chair() {
      expect app.haircut == before.haircut
    }
  }
}

type Press = pick(Lock) | arrow_up | arrow_down | snip | take_back | hint | forward | back | rewind
type Presses = List<(Press, u8)> where it.size <= 20

const arrival_lengths: List<Int> = [160, 100, 140, 140, 90, 150, 160, 130, 140]
const daily_growth: List<Int> = [3, 4, 2, 1, 1, 4, 4, 1, 2]

// The first game, as README.md describes its keys.
type Model { lengths: List<Int>, selected: Int = 0, day: Int = 0 }

fn Model.press(edit self, press: Press) {
  match press {
    :pick(lock) => @selected = Int(lock)
    :arrow_up => @selected = (@selected + 8) % 9
    :arrow_down => @selected = (@selected + 1) % 9
    :snip if @day == 0 => @lengths[@selected] = max(@lengths[@selected] - 10, 10)
    :take_back if @day == 0 =>
      @lengths[@selected] = min(@lengths[@selected] + 10, arrival_lengths[@selected])
    :forward => @day = min(@day + 1, 30)
    :back => @day = max(@day - 1, 0)
    :rewind => @day = 0
    :snip | :take_back | :hint => {}
  }
}

fn key_for(press: Press) -> Text {
  match press {
    :pick(lock) => "{Int(lock) + 1}"
    :arrow_up => up
    :arrow_down => down
    :snip => " "
    :take_back => "u"
    :hint => "h"
    :forward => right
    :back => left
    :rewind => "r"
  }
}

fn numbers_after(title: Str, line: Str) -> List<Int> {
  (_, some(rest)) = line.cut_text(title) else panic("the row has no title")
  rest.words().map(word => word.to_int() else panic("that isn't a number"))
}

test "the lengths on the screen follow a plain model of the keys" (presses: Presses) {
  set_time_limit(120s)
  var app = first_game(), model = Model { lengths: arrival_lengths }
  for (press, repeats) in presses {
    // A key is often held down, so that the runs reach the shortest length and the last day.
    count = 1 + Int(repeats) % 16
    for _ in 0..count { model.press(press) }
    screen = play(edit app, key_for(press).repeat(count)).text()
    lines = screen.lines()
    expect numbers_after("a day", lines[locks_top + 2]) == daily_growth
    expect numbers_after("mm", lines[locks_top + 1])
      == List.filled_by(9, at => model.lengths[at] + daily_growth[at] * model.day)
    expect lines[timeline_top].starts_with(
      if model.day == 0 { "In the chair" } else { "Day {model.day} " }
    )
    expect screen.contains(" {Lock.all[model.selected].title}: ")
  }
}
