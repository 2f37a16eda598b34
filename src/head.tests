import random
import extra/tui { Color }
import ./frames { characters_in, colors_in, pink }
import ./model { Model, Press, Presses, arrival_lengths, daily_growth, key_for }
import ./portrait
import ./samples { game_on_day, recut, step_to }
import ./sight { Sight }
import ./typing { down, escape, left, right, up }

// Returns the pixels of the head that are pink, or that are in a cell with a `/`.
fn lit_pixels(frame: Frame) -> List<Int> {
  colors = colors_in(frame)
  lines = characters_in(frame)
  List.filled_by(portrait.pixel_count, at => at).filter(at => {
    (column, row) = (at % portrait.width, 2 + at / portrait.width)
    colors[row * screen_columns + column] == Color.numbered(pink) or lines[row / 2][column] == '/'
  })
}

// Returns the pixels that a lock would light up. In characters, that takes whole cells.
fn shape_of(lock: Lock, length: hair.Length, pose: Pose, has_colors: Bool = true) -> List<Int> {
  stencil = strokes.covered_by(lock, length, pose)
  List.filled_by(portrait.pixel_count, at => at).filter(at => {
    other_half = at + if at / portrait.width % 2 == 0 { portrait.width } else { -portrait.width }
    stencil[at] or (not has_colors and stencil[other_half])
  })
}

fn head_in(frame: Frame) -> Frame {
  var head = Frame.new((paint.columns, paint.rows))
  for row, runs in frame.runs()[1..=paint.rows] { head.put_row(0, row, runs) }
  head
}

fn is_under_a_number(at: Int) -> Bool {
  Lock.all.any(lock => {
    (column, row) = strokes.root(lock)
    at % portrait.width == column and at / portrait.width / 2 == row / 2
  })
}

// Returns the rows of the head in characters, after these keys are typed.
fn sketch_after(edit app: App, keys: Str) -> List<Text> {
  head_in(play(edit app, keys, has_colors: false)).text().lines().map(line => Text(line.trim()))
}

// For the first customer, this leaves the fringe under the forelock.
const crop: List<Int> = [20, 50, 50, 50, 50, 50, 50, 50, 50]

test "picking a lock lights it and no other, and Esc puts it out" {
  var app = first_game()
  unlit = play(edit app, right.repeat(7))
  expect lit_pixels(unlit) == []
  expect lit_pixels(play(edit app, "4")) == shape_of(:crown, 147, :falling)

  var expected = colors_in(head_in(unlit))
  for at in shape_of(:back, 97, :falling) { expected[at] = :numbered(pink) }
  expect colors_in(head_in(play(edit app, down))) == expected

  put_out = play(edit app, escape)
  expect head_in(put_out).runs() == head_in(unlit).runs() and put_out.text().contains("back: falls")
}

test "a lit lock has the shape that it would have in the chair, with no numbers on it" {
  has_colors = each(true, false)
  var app = first_game()
  in_chair = lit_pixels(play(edit app, "4", has_colors))
  expect lit_pixels(play(edit app, " " + right.repeat(10), has_colors)) == []

  frame = play(edit app, "4", has_colors)
  expect app.haircut.length_on(10, :crown) == 140
  expect lit_pixels(frame) == shape_of(:crown, 140, :falling, has_colors)
  expect lit_pixels(frame).filter(at => not is_under_a_number(at)) == in_chair
  expect not head_in(frame).text().bytes.any(byte => byte.is_digit())
}

test "the light shows which lock is on the collar, and a lock that's under another" {
  var app = game_on_day(1, 1, crop, 7)
  picture = Picture.of(app.haircut, 7)
  for (key, is_on_collar) in [("", false), ("7", false), ("6", true), ("1", false)] {
    frame = play(edit app, key)
    expect lit_pixels(frame).any(at => portrait.parts[at] is :collar) == is_on_collar
    expect frame.text().contains("✗  Hair off the collar")
      and frame.text().contains("✓  Hair out of the eye")
  }

  fringe = lit_pixels(play(edit app, ""))
  expect fringe == shape_of(:fringe, 41, :held_down)
  expect fringe.any(at => picture.pixels[at] == :hair(:forelock))
}

test "a lock stays lit as the days are stepped, and lies as it does each day" {
  has_colors = each(true, false)
  var app = game_on_day(1, 1, crop, 0)
  for (keys, length, pose) in [
    ("{right}{right}2", 58, Pose.falling),
    ("{right}", 62, :sprung),
    ("{right}{right}", 70, :falling),
    ("{left}", 66, :sprung),
  ] {
    expect lit_pixels(play(edit app, keys, has_colors))
      == shape_of(:forelock, length, pose, has_colors)
  }
}

test "the light outlasts the help and a run, but not the chair" {
  var app = first_game(), window = Window()
  window.send_keys("{right}4?{escape}")
  closed = window.render(edit app)
  expect not window.screen.is_showing_help and lit_pixels(closed) == shape_of(:crown, 141, :falling)
  expect lit_pixels(play(edit app, "{left}{right}")) == [] and app.day == 1

  window.send_keys("4\r")
  for day in 2..=7 {
    expect lit_pixels(window.render(edit app)) == shape_of(:crown, 140 + day, :falling)
    expect app.day == day
    window.session.advance(day_time)
  }

  expect not app.is_running and lit_pixels(play(edit app, "r{right}")) == []
}

test "the days keep their pace while locks are lit and put out" {
  var app = first_game(), window = Window()
  window.send_keys("\r")
  for at, key in ["", "4", escape, down, up, escape, "9"] {
    window.send_keys(key)
    _ = window.render(edit app)
    expect app.day == at + 1 and app.is_lit == (key != "" and key != escape)
    window.session.advance(day_time)
  }
}

test "the marks agree with the head whichever lock is lit, and some of that lock is always lit" {
  set_time_limit(120s)
  (has_colors, is_solution) = (each(true, false), each(true, false))
  var rng = random.new(5)
  for number in 1..=20 {
    var app = App.new(9, number), haircut = copy app.haircut
    for lock in Lock.all { haircut.trim_to(lock, 10 + 10 * rng.below(10)) }
    recut(edit app, if is_solution { copy app.customer.solution } else { haircut })
    for booking in copy app.customer.bookings {
      step_to(edit app, booking.day)
      picture = Picture.of(app.haircut, app.day)
      palette = looks.palette(9, number, false, booking.occasion)
      for lock in Lock.all {
        app.select(lock)
        head = draw_head(app, picture, has_colors)
        sight = if has_colors {
          Sight.of_colors(head, palette, picture.streak, lit: lock)
        } else {
          Sight.of_characters(head)
        }

        expect colors_in(head).has(:numbered(pink)) or head.text().contains("/")
        for request in booking.requests {
          expect app.verdict(booking, request) == :current(sight.meets(request))
        }
      }
    }
  }
}

test "the head has its numbers and the light in the chair, and neither a day later" {
  var app = first_game()
  expect sketch_after(edit app, "")[4..6] == ["▄▄██4███3███2█/////", "███████████████//1///"]
  expect sketch_after(edit app, right)[4..6] == ["▄▄████████████████▄", "████████████████████▄"]
}

test "in characters, a lock that stops at the collar isn't lit on the clothes" {
  var app = game_on_day(23, 1, [10, 10, 160, 10, 10, 10, 10, 70, 10], 30)
  expect play(edit app, "").text().contains("✗  Hair on the collar but no lower")
  expect sketch_after(edit app, "")[16] == "############███==####"
  expect sketch_after(edit app, "8")[16] == "############█//==####"
  expect sketch_after(edit app, "3")[16] == "############///==####"
}

test "in characters, a lock that stops just short of the collar isn't lit on it" {
  var app = game_on_day(50, 2, [130, 10, 10, 10, 10, 10, 10, 10, 120], 31)
  expect play(edit app, "").text().contains("✗  Hair off the collar")
  expect sketch_after(edit app, "")[15] == "===========.=███"
  innocent = sketch_after(edit app, "9")
  expect innocent[15] == "===========.=███" and innocent[14].contains("/")
  expect sketch_after(edit app, "1")[15] == "===========.=///"
}

test "Esc does nothing in the chair" {
  var app = first_game()
  before = play(edit app, each("4", "4u", "{right}4r")).runs()
  expect play(edit app, escape).runs() == before
}

test "the head out of the chair follows a plain model of the light" (presses: Presses) {
  set_time_limit(120s)
  var app = first_game(), model = Model { lengths: arrival_lengths }
  for (press, _) in [(Press.forward, u8(0))] + presses {
    model.press(press)
    head = head_in(play(edit app, key_for(press)))
    if model.day == 0 { continue }

    picture = Picture.of(app.haircut, model.day)
    palette = looks.palette(1, 1, false, app.todays_booking()?.occasion)
    var expected = picture.pixels.map(pixel => Color.numbered(palette.of_pixel(pixel, none)))
    if model.is_lit {
      lock = Lock.all[model.selected]
      length = model.lengths[model.selected] + daily_growth[model.selected] * model.day
      for at in shape_of(lock, length, picture.pose_of(lock)) { expected[at] = :numbered(pink) }
    }

    expect colors_in(head) == expected
  }
}
