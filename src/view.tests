import random
import extra/tui { Color }
import ./frames { characters_in, colors_in, pink }
import ./hair { Haircut }
import ./model { Model, Press, Presses, arrival_lengths, daily_growth, key_for }
import ./request { Request }
import ./samples { game_on_day, recut, step_to }
import ./save_file { Status }
import ./shift { Shift }
import ./sight { Sight }
import ./portrait
import ./typing { down, escape, keys_for_solution, left, right, up }

// A free game or a shift.
trait Game {
  show_on(edit self, edit provider: ui.ViewProvider, edit screen: Screen, status: Status)
}

App is Game {
  fn show_on(edit self, edit provider: ui.ViewProvider, edit screen: Screen, _status: Status) {
    with ui.View = edit provider { show(edit screen, edit self) }
  }
}

Shift is Game {
  fn show_on(edit self, edit provider: ui.ViewProvider, edit screen: Screen, status: Status) {
    with ui.View = edit provider { show_shift(edit screen, edit self, status) }
  }
}

// Stands in for a terminal, and stays open from one key to the next.
type Window { session: ui.Session, screen: Screen }

fn Window.new(size: (Int, Int) = (80, 24), has_colors: Bool = true) -> Window {
  Window { session: ui.Session.new(size), screen: Screen(has_colors) }
}

fn Window.send_keys(edit self, keys: Str) { @session.send_keys(keys, uses_alt: false) }

fn Window.render(edit self, edit game: any Game, status: Status = :saved) -> Frame {
  @session.render((edit provider) => game.show_on(edit provider, edit @screen, status))
}

// Types these keys in a new window, and returns what it then shows.
fn play(edit game: any Game, keys: Str, has_colors: Bool = true) -> Frame {
  var window = Window(has_colors: has_colors)
  window.send_keys(keys)
  window.render(edit game)
}

// This customer's locks are 160, 100, 140, 140, 90, 150, 160, 130 and 140 mm long. The first two
// grow by 3 and 4 a day, and the second is a cowlick at 60.
fn first_game() -> App { App.new(1, 1) }

// Returns the text on the screen after these keys are typed.
fn screen_after(keys: Str) -> Text {
  var app = first_game()
  play(edit app, keys).text()
}

test "the screen says how the selected lock lies" {
  expect screen_after("").contains("fringe: falls")
  expect screen_after("2    ").contains("forelock: sprung up!")
  expect screen_after("5      ").contains("back: held down")
  expect screen_after("2      ").contains("forelock: stands up")
}

test "a small terminal asks for more room" {
  var app = first_game(), window = Window(each((79, 24), (80, 23), (30, 2)))
  expect window.render(edit app).text().contains("Please enlarge to 80x24.")
}

test "no key changes the game while the terminal is too small to show it" {
  var app = first_game(), window = Window()
  window.send_keys(each(" ", " {right}", "?", keys_for_solution(app.customer) + right.repeat(30)))
  _ = window.render(edit app)
  window.session.resize(each((60, 20), (79, 24), (80, 23)))
  before = (app, window.screen)
  for key in [" ", "u", "h", "r", "n", "?", "2", "\r", escape, up, down, left, right] {
    window.send_keys(key)
    expect window.render(edit app).text().trim() == "Please enlarge to 80x24.\nq quits."
    expect (app, window.screen) == before
  }
}

test "the game waits while the terminal is too small, and goes on once it's enlarged" {
  var app = first_game(), window = Window()
  window.send_keys("\r")
  screen = window.render(edit app).text()

  window.session.resize((60, 20))
  window.send_keys("r ")
  for _ in 0..3 {
    _ = window.render(edit app)
    window.session.advance(day_time)
  }

  window.session.resize((80, 24))
  expect window.render(edit app).text() == screen
  window.session.advance(day_time)
  expect window.render(edit app).text().contains("Day 2 ")
  window.send_keys("r ")
  expect window.render(edit app).text().contains("150 100")
}

test "a request is marked once its day is seen, and the mark is put in brackets by a recut" {
  expect screen_after(right.repeat(6)).contains(" ·  Hair off the collar")
  week = right.repeat(7)
  expect screen_after(week).contains(" ✗  Hair off the collar")
  expect screen_after("{week}r").contains(" ✗  Hair off the collar")
  expect screen_after("{week}r ").contains("(✗) Hair off the collar")
}

test "the customer gives an order, and then says how each occasion went" {
  expect screen_after("").contains("Priya: Make me tidy next week and splendid in a month.")
  expect screen_after(right.repeat(7)).contains("Oh no! I asked for hair off the collar.")
  expect screen_after(right.repeat(30)).contains("I look splendid!")
  expect not screen_after(right).contains("Priya")
}

test "the timeline shows today and the occasions" {
  expect screen_after("").contains("In the chair ●──────────────◆──")
  expect screen_after(right.repeat(8)).contains("Day 8        ━━━━━━━━━━━━━━━◆━●──")
}

test "? shows all of the help, which takes the keys until it's closed" {
  expect screen_after("?").contains("Under 50 mm") and screen_after("?").contains("Esc closes this")
  expect screen_after("? {each("?", "\r", escape)}") == screen_after("")
}

fn expect_signs_to_match(sight: Sight, signs: Str) {
  for lock in Lock.all {
    is_curl = signs.contains("?{number_of(lock)}")
    expect is_curl == sight.curled.has(lock)
    expect (is_curl or signs.contains("↑{number_of(lock)}")) == sight.upright.has(lock)
  }
}

// Checks today's marks against the head that's drawn beside them.
fn check_marks(edit app: App, has_colors: Bool) -> Sight {
  booking = app.todays_booking() else panic("nothing is judged today")
  frame = play(edit app, "", has_colors)
  sight = if has_colors {
    palette = looks.palette(app.seed, app.number, false, booking.occasion)
    Sight.of_colors(frame, palette, app.haircut.hair.streak, top: 1)
  } else {
    Sight.of_characters(frame, top: 1)
  }

  screen = frame.text()
  lines = screen.lines()
  expect_signs_to_match(sight, lines[locks_top])
  top = lines.find_where(line => line.contains(heading(booking))) else panic("no heading")
  for at, request in booking.requests {
    expect lines[top + 1 + at].contains(
      "{if sight.meets(request) { "✓" } else { "✗" }}  {request.wording}"
    )
  }

  sight
}

test "the last sliver of an ear is drawn in characters" {
  var app = App.new(98, 3)
  step_to(edit app, 6)
  expect check_marks(edit app, has_colors: false).meets(:ear_peeking)
}

test "the last sliver of an eye is drawn in characters" {
  var app = game_on_day(87, 2, [80, 100, 10, 100, 50, 50, 10, 40, 30], 3)
  expect not check_marks(edit app, has_colors: false).meets(:eye_hidden)
}

test "the marks agree with what's drawn on the screen, in color and in characters" {
  set_time_limit(120s)
  has_colors = each(true, false)
  var rng = random.new(5), outcomes = Set<(Request, Bool)>()
  for number in 1..=60 {
    var app = App.new(9, number)
    for is_solution in [true, false, false] {
      var haircut = Haircut.uncut(app.customer.hair())
      for lock in Lock.all { haircut.trim_to(lock, 10 + 10 * rng.below(10)) }
      recut(edit app, if is_solution { copy app.customer.solution } else { haircut })
      for booking in copy app.customer.bookings {
        step_to(edit app, booking.day)
        sight = check_marks(edit app, has_colors)
        for request in booking.requests { outcomes.add((request, sight.meets(request))) }
      }
    }
  }

  // Every request was seen both met and missed.
  expect outcomes.size == 2 * Request.all.size
}

// Returns the pixels of the head that are pink, or that are in a cell with a `/`.
fn lit_pixels(frame: Frame) -> List<Int> {
  colors = colors_in(frame)
  lines = characters_in(frame)
  List.filled_by(portrait.pixel_count, at => at).filter(at => {
    (column, row) = (at % portrait.width, 2 + at / portrait.width)
    colors[row * screen_columns + column] == Color.numbered(pink) or lines[row / 2][column] == '/'
  })
}

// Returns the pixels that a lock would light up. In characters, that takes whole cells.
fn shape_of(lock: Lock, length: hair.Length, pose: Pose, has_colors: Bool = true) -> List<Int> {
  stencil = strokes.covered_by(lock, length, pose)
  List.filled_by(portrait.pixel_count, at => at).filter(at => {
    other_half = at + if at / portrait.width % 2 == 0 { portrait.width } else { -portrait.width }
    stencil[at] or (not has_colors and stencil[other_half])
  })
}

fn head_in(frame: Frame) -> Frame {
  var head = Frame.new((paint.columns, paint.rows))
  for row, runs in frame.runs()[1..=paint.rows] { head.put_row(0, row, runs) }
  head
}

test "picking a lock lights it and no other, and Esc puts it out" {
  var app = first_game()
  unlit = play(edit app, right.repeat(7))
  expect lit_pixels(unlit) == []
  expect lit_pixels(play(edit app, "4")) == shape_of(:crown, 147, :falling)

  var expected = colors_in(head_in(unlit))
  for at in shape_of(:back, 97, :falling) { expected[at] = :numbered(pink) }
  expect colors_in(head_in(play(edit app, down))) == expected

  put_out = play(edit app, escape)
  expect head_in(put_out).runs() == head_in(unlit).runs() and put_out.text().contains("back: falls")
}

fn is_under_a_number(at: Int) -> Bool {
  Lock.all.any(lock => {
    (column, row) = strokes.root(lock)
    at % portrait.width == column and at / portrait.width / 2 == row / 2
  })
}

test "a lit lock has the shape that it would have in the chair, with no numbers on it" {
  has_colors = each(true, false)
  var app = first_game()
  in_chair = lit_pixels(play(edit app, "4", has_colors))
  expect lit_pixels(play(edit app, " " + right.repeat(10), has_colors)) == []

  frame = play(edit app, "4", has_colors)
  expect app.haircut.length_on(10, :crown) == 140
  expect lit_pixels(frame) == shape_of(:crown, 140, :falling, has_colors)
  expect lit_pixels(frame).filter(at => not is_under_a_number(at)) == in_chair
  expect not head_in(frame).text().bytes.any(byte => byte.is_digit())
}

// For the first customer, this leaves the fringe under the forelock.
const crop: List<Int> = [20, 50, 50, 50, 50, 50, 50, 50, 50]

test "the light shows which lock is on the collar, and a lock that's under another" {
  var app = game_on_day(1, 1, crop, 7)
  picture = Picture.of(app.haircut, 7)
  for (key, is_on_collar) in [("", false), ("7", false), ("6", true), ("1", false)] {
    frame = play(edit app, key)
    expect lit_pixels(frame).any(at => portrait.parts[at] is :collar) == is_on_collar
    expect frame.text().contains("✗  Hair off the collar")
      and frame.text().contains("✓  Hair out of the eye")
  }

  fringe = lit_pixels(play(edit app, ""))
  expect fringe == shape_of(:fringe, 41, :held_down)
  expect fringe.any(at => picture.pixels[at] == :hair(:forelock))
}

test "a lock stays lit as the days are stepped, and lies as it does each day" {
  has_colors = each(true, false)
  var app = game_on_day(1, 1, crop, 0)
  for (keys, length, pose) in [
    ("{right}{right}2", 58, Pose.falling),
    ("{right}", 62, :sprung),
    ("{right}{right}", 70, :falling),
    ("{left}", 66, :sprung),
  ] {
    expect lit_pixels(play(edit app, keys, has_colors))
      == shape_of(:forelock, length, pose, has_colors)
  }
}

test "the light outlasts the help and a run, but not the chair" {
  var app = first_game(), window = Window()
  window.send_keys("{right}4?{escape}")
  closed = window.render(edit app)
  expect not window.screen.is_showing_help and lit_pixels(closed) == shape_of(:crown, 141, :falling)
  expect lit_pixels(play(edit app, "{left}{right}")) == [] and app.day == 1

  window.send_keys("4\r")
  for day in 2..=7 {
    expect lit_pixels(window.render(edit app)) == shape_of(:crown, 140 + day, :falling)
    expect app.day == day
    window.session.advance(day_time)
  }

  expect not app.is_running and lit_pixels(play(edit app, "r{right}")) == []
}

test "the days keep their pace while locks are lit and put out" {
  var app = first_game(), window = Window()
  window.send_keys("\r")
  for at, key in ["", "4", escape, down, up, escape, "9"] {
    window.send_keys(key)
    _ = window.render(edit app)
    expect app.day == at + 1 and app.is_lit == (key != "" and key != escape)
    window.session.advance(day_time)
  }
}

test "the marks agree with the head whichever lock is lit, and some of that lock is always lit" {
  set_time_limit(120s)
  (has_colors, is_solution) = (each(true, false), each(true, false))
  var rng = random.new(5)
  for number in 1..=20 {
    var app = App.new(9, number), haircut = copy app.haircut
    for lock in Lock.all { haircut.trim_to(lock, 10 + 10 * rng.below(10)) }
    recut(edit app, if is_solution { copy app.customer.solution } else { haircut })
    for booking in copy app.customer.bookings {
      step_to(edit app, booking.day)
      picture = Picture.of(app.haircut, app.day)
      palette = looks.palette(9, number, false, booking.occasion)
      for lock in Lock.all {
        app.select(lock)
        head = draw_head(app, picture, has_colors)
        sight = if has_colors {
          Sight.of_colors(head, palette, picture.streak, lit: lock)
        } else {
          Sight.of_characters(head)
        }

        expect colors_in(head).has(:numbered(pink)) or head.text().contains("/")
        for request in booking.requests {
          expect app.verdict(booking, request) == :current(sight.meets(request))
        }
      }
    }
  }
}

// Returns the rows of the head in characters, after these keys are typed.
fn sketch_after(edit app: App, keys: Str) -> List<Text> {
  head_in(play(edit app, keys, has_colors: false)).text().lines().map(line => Text(line.trim()))
}

test "the head has its numbers and the light in the chair, and neither a day later" {
  var app = first_game()
  expect sketch_after(edit app, "")[4..6] == ["▄▄██4███3███2█/////", "███████████████//1///"]
  expect sketch_after(edit app, right)[4..6] == ["▄▄████████████████▄", "████████████████████▄"]
}

test "in characters, a lock that stops at the collar isn't lit on the clothes" {
  var app = game_on_day(23, 1, [10, 10, 160, 10, 10, 10, 10, 70, 10], 30)
  expect play(edit app, "").text().contains("✗  Hair on the collar but no lower")
  expect sketch_after(edit app, "")[16] == "############███==####"
  expect sketch_after(edit app, "8")[16] == "############█//==####"
  expect sketch_after(edit app, "3")[16] == "############///==####"
}

test "in characters, a lock that stops just short of the collar isn't lit on it" {
  var app = game_on_day(50, 2, [130, 10, 10, 10, 10, 10, 10, 10, 120], 31)
  expect play(edit app, "").text().contains("✗  Hair off the collar")
  expect sketch_after(edit app, "")[15] == "===========.=███"
  innocent = sketch_after(edit app, "9")
  expect innocent[15] == "===========.=███" and innocent[14].contains("/")
  expect sketch_after(edit app, "1")[15] == "===========.=///"
}

test "Esc does nothing in the chair" {
  var app = first_game()
  before = play(edit app, each("4", "4u", "{right}4r")).runs()
  expect play(edit app, escape).runs() == before
}

test "the head out of the chair follows a plain model of the light" (presses: Presses) {
  set_time_limit(120s)
  var app = first_game(), model = Model { lengths: arrival_lengths }
  for (press, _) in [(Press.forward, u8(0))] + presses {
    model.press(press)
    head = head_in(play(edit app, key_for(press)))
    if model.day == 0 { continue }

    picture = Picture.of(app.haircut, model.day)
    palette = looks.palette(1, 1, false, app.todays_booking()?.occasion)
    var expected = picture.pixels.map(pixel => Color.numbered(palette.of_pixel(pixel, none)))
    if model.is_lit {
      lock = Lock.all[model.selected]
      length = model.lengths[model.selected] + daily_growth[model.selected] * model.day
      for at in shape_of(lock, length, picture.pose_of(lock)) { expected[at] = :numbered(pink) }
    }

    expect colors_in(head) == expected
  }
}
