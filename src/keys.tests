import ./model { Model, Presses, arrival_lengths, daily_growth, key_for }
import ./typing { down, keys_for_solution, left, right, up }

fn numbers_after(title: Str, line: Str) -> List<Int> {
  (_, some(rest)) = line.cut_text(title) else panic("the row has no title")
  rest.words().map(word => word.to_int() else panic("that isn't a number"))
}

test "Space snips the lock that a digit or an arrow picked" {
  expect screen_after(" 3  ").contains("150 100 120 140")
  expect screen_after("{down} {up}{up} ").contains("160  90 140 140  90 150 160 130 130")
}

test "u takes a snip back" {
  expect screen_after("  u").contains("150 100")
  expect screen_after("u").contains("as long as it was")
}

test "the arrows step through the days, and r rewinds with the haircut kept" {
  expect screen_after(" {right}{right}{right}{left}").contains("156 108")
  expect screen_after(" {right}r{left}") == screen_after(" ")
}

test "the days end at the last occasion" {
  expect screen_after(right.repeat(31)) == screen_after(right.repeat(30))
}

test "nothing can be cut or put back after the day in the chair" {
  screen = screen_after(" {right}{each(" ", "u")}")
  expect screen.contains("153 104") and screen.contains("only cut in the chair")
}

test "every customer can be delighted from the keyboard, and then the next comes in" {
  set_time_limit(120s)
  var app = App.new(each(0..3), 1)
  for number in 1..=6 {
    _ = play(edit app, keys_for_solution(app.customer) + right.repeat(app.customer.last_day() - 1))
    expect play(edit app, "n").text().contains("isn't happy yet") and app.number == number
    expect play(edit app, right).text().contains("Press n for the next customer")
    _ = play(edit app, "n")
    expect app.number == number + 1 and app.is_in_chair() and not app.is_delighted()
  }
}

test "Enter lets the days run until the next occasion, unless an arrow or r stops them" {
  (stop, last_day) = each(("", 7), (right, 4), (left, 2), ("r", 0))
  var app = first_game(), window = Window()
  window.send_keys("\r")
  for beat in 0..20 {
    if beat == 3 { window.send_keys(stop) } else if beat > 0 { window.session.advance(day_time) }
    _ = window.render(edit app)
    if beat < 3 { expect app.day == beat + 1 }
  }

  expect app.day == last_day and not app.is_running
}

test "a second Enter skips to the occasion, and one after the last goes back to the chair" {
  expect screen_after("\r\r") == screen_after(right.repeat(7))
  expect screen_after("\r\r\r\r") == screen_after(right.repeat(30))
  expect screen_after("\r\r\r\r\r") == screen_after(right.repeat(30) + "r")
}

test "h gives a length for the selected lock alone, and cuts nothing" {
  expect screen_after("h").contains("fringe: falls (cut to 30)")
  expect screen_after("h").contains("160 100")
  expect not screen_after("h2").contains("cut to")
  expect screen_after("h21") == screen_after("h")
}

test "no keys break the game, or change the hair outside the chair" (choices: List<u8>) {
  var app = first_game(), window = Window()
  _ = window.render(edit app)
  for choice in choices.first_items(40) {
    before = copy app
    events = window.session.active_events()
    window.session.send_event(events[choice % events.size])
    _ = window.render(edit app)
    if before.number == app.number and not before.is_in_chair() {
      expect app.haircut == before.haircut
    }
  }
}

test "the lengths on the screen follow a plain model of the keys" (presses: Presses) {
  set_time_limit(120s)
  var app = first_game(), model = Model { lengths: arrival_lengths }
  for (press, repeats) in presses {
    // A key is often held down, so that the runs reach the shortest length and the last day.
    count = 1 + Int(repeats) % 16
    for _ in 0..count { model.press(press) }
    screen = play(edit app, key_for(press).repeat(count)).text()
    lines = screen.lines()
    expect numbers_after("a day", lines[locks_top + 2]) == daily_growth
    expect numbers_after("mm", lines[locks_top + 1])
      == List.filled_by(9, at => model.lengths[at] + daily_growth[at] * model.day)
    expect lines[timeline_top].starts_with(
      if model.day == 0 { "In the chair" } else { "Day {model.day} " }
    )
    expect screen.contains(" {Lock.all[model.selected].title}: ")
  }
}
