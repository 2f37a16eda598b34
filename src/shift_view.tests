import ./model { Model, Presses, arrival_lengths, key_for }
import ./samples { delight, game_in, serve }
import ./typing { down, escape, keys_for_solution, left, right, up }

fn has_row(screen: Str, words: Str) -> Bool {
  screen.lines().any(line => line.words().list().join(" ") == words)
}

test "the screen shows whose turn it is, the tries, the tip and the takings" {
  (last_keys, takings) = each(("n", 20), ("hn", 18))
  var shift = Shift.new(1)
  expect play(edit shift, "").text().contains("Priya:")
  refused = play(edit shift, "n").text()
  expect refused.contains("0 tries, tip 20, takings 0  customer 1 of 6, seed 1")
  expect refused.starts_with("A Haircut for Later ") and refused.contains("isn't happy yet")

  expect play(edit shift, keys_for_solution(game_in(shift).customer))
    .text()
    .contains(" 30  20  20  60  40  20  30  90  80")
  delighted = play(edit shift, right.repeat(30)).text()
  expect delighted.contains("1 try, tip 20, takings 0 ")
    and delighted.contains("Press n for the next customer.")

  next = play(edit shift, last_keys).text()
  expect next.contains("0 tries, tip 20, takings {takings}  customer 2 of 6")
    and next.contains("Jules:")
}

test "the tip stops at 1" {
  var shift = Shift.new(1)
  expect play(edit shift, "1h2h3h4h5h6h7h8h9h").text().contains("0 tries, tip 2,")
  for score in ["1 try, tip 2,", "2 tries, tip 1,", "3 tries, tip 1,"] {
    expect play(edit shift, "r {right}").text().contains(score)
  }
}

test "a shift's screen is a free game's, but for the title and the keys" {
  has_colors = each(true, false)
  var shift = Shift.new(1), app = first_game()
  for keys in ["", "u", "3h  ", right.repeat(7), "4", escape, "r "] {
    (in_shift, free) =
      (play(edit shift, keys, has_colors).text(), play(edit app, keys, has_colors).text())
    expect in_shift.lines()[1..keys_top] == free.lines()[1..keys_top]
    expect in_shift.lines()[keys_top].ends_with("h hint (costs 2)")
    expect in_shift.lines()[keys_top + 1].ends_with("? help   q quit")
    expect not free.contains("tip") and not free.contains("costs")
  }
}

test "the longest score fits beside any seed" {
  (seed, has_title) = each((99_999, true), (Int.min_value(), false))
  var shift = Shift.new(seed)
  for _ in 0..5 { serve(edit shift) }
  delight(edit shift, tries: 11)
  screen = play(edit shift, "", has_colors: each(true, false)).text()
  (before, after) =
    screen.cut_text(" 11 tries, tip 10, takings 100  customer 6 of 6, seed {seed}\n")
  expect after is not none and before.trim() == if has_title { "A Haircut for Later" } else { "" }
  expect screen.contains("Press n for the till.")
}

test "the days run by themselves in a shift" {
  var shift = Shift.new(1), window = Window()
  window.send_keys(each("\r", "\r?"))
  for _ in 0..10 {
    _ = window.render(edit shift)
    window.session.advance(day_time)
  }

  expect game_in(shift).day == 7 and game_in(shift).tally().tries == 1
}

test "the till lists each customer, and then the total, the rank and the best" {
  var shift = closed_shift()
  screen = play(edit shift, "").text()
  for row in [
    "Priya 1 6 13", "Jules 2 5 12", "Tomasz 3 4 11", "Wren 4 3 10", "Kofi 5 2 9", "Ines 6 1 8",
    "Total: 63 of 120", "Rank: Barber", "Best: 63",
  ] {
    expect has_row(screen, row)
  }
}

test "only help, quitting and s work at the till" {
  var shift = closed_shift(), window = Window()
  before = copy shift
  window.send_keys(" uhrn2\r{up}{down}{left}{right}q")
  _ = window.render(edit shift)
  expect shift == before and not window.screen.is_showing_help and window.session.has_quit()
  expect play(edit shift, "s")
    .text()
    .contains("0 tries, tip 20, takings 0  customer 1 of 6, seed 2")
}

test "the till's keys and its help tell of s" {
  var shift = closed_shift()
  expect has_row(play(edit shift, "").text(), "s next shift ? help q quit")
  expect play(edit shift, "?").text().contains("Esc closes this. Then s starts the next shift.")
}

test "s does nothing away from the till" {
  keys = each("", "u", "?", "{right}4")
  var shift = Shift.new(1), other = Shift.new(1)
  expect play(edit shift, "{keys}s").text() == play(edit other, keys).text() and shift == other
  expect screen_after("{keys}s") == screen_after(keys)
}

test "s is the only character that leaves the till" {
  closed = closed_shift()
  for byte in u8(' ')..=u8('~') {
    var shift = copy closed
    _ = play(edit shift, "{Char(byte)}")
    expect (shift.saved() == closed.saved()) == (byte != 's')
  }
}

test "no key changes a shift while the terminal is too small" {
  var shift = if each(true, false) { Shift.new(1) } else { closed_shift() }
  var window = Window((79, 24))
  before = copy shift
  window.send_keys("ns h{right}?")
  expect window.render(edit shift).text().contains("Please enlarge") and shift == before
  expect not window.screen.is_showing_help
}

test "the tries and the tip on the screen follow a plain model of the keys" (presses: Presses) {
  set_time_limit(120s)
  var shift = Shift.new(1), model = Model { lengths: arrival_lengths }
  var tried = List<List<Int>>(), hinted = List<Int>(), tip = 20
  for (press, _) in presses {
    if press is :hint and not hinted.has(model.selected) {
      hinted.push(model.selected)
      tip -= 2
    }

    if press is :forward and model.day == 0 and not tried.has(model.lengths) {
      tried.push(model.lengths)
      if tried.size > 1 { tip -= 1 }
    }

    model.press(press)
    tries = if tried.size == 1 { "1 try" } else { "{tried.size} tries" }
    expect play(edit shift, key_for(press))
      .text()
      .contains(" {tries}, tip {max(tip, 1)}, takings 0 ")
  }
}

test "every screen says so while the shift isn't saved, and hides nothing to do it" {
  var shift = if each(true, false) { Shift.new(1) } else { closed_shift() }
  var window = Window(each((80, 24), (81, 25), (120, 50), (30, 2)))
  window.send_keys(each("", "?"))
  saved = window.render(edit shift).text()
  unsaved = window.render(edit shift, :failed).text()
  expect unsaved.contains("Not saved") and unsaved.replace("Not saved", "").trim() == saved.trim()
}

test "every screen says that the file has changed, and still has all of its keys" {
  is_at_till = each(true, false)
  var shift = if is_at_till { closed_shift() } else { Shift.new(1) }
  var window = Window()
  window.send_keys(each("", "?"))
  saved = window.render(edit shift).text()
  unsaved = window.render(edit shift, :file_changed).text()
  keys = if is_at_till { "" } else { "←→ day   Enter run   r rewind   ? help   q quit" }
  expect unsaved.lines()[..23] == saved.lines()[..23]
  expect unsaved.lines()[23] == "{keys.pad_end(49)}Not saved: the file has changed"
}
