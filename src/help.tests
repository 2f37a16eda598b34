import ./typing { escape }

test "? shows all of the help, which takes the keys until it's closed" {
  expect screen_after("?").contains("Under 50 mm") and screen_after("?").contains("Esc closes this")
  expect screen_after("? {each("?", "\r", escape)}") == screen_after("")
}

test "the help explains tips in a shift, and only there" {
  var shift = if each(true, false) { Shift.new(1) } else { closed_shift() }
  var window = Window()
  before = window.render(edit shift).text()
  window.send_keys("?")
  screen = window.render(edit shift).text()
  expect ["Give one haircut", "A tip is 20", "Esc closes this"].all(words => screen.contains(words))
  window.send_keys("hns ?")
  expect window.render(edit shift).text() == before
  expect not screen_after("?").contains("tip")
}

test "the help tells of the light, and leaves the last row in sight" {
  var shift = Shift.new(1)
  for screen in [screen_after("?"), play(edit shift, "?").text()] {
    expect screen.contains("picking a lock lights it up. Esc puts the light out.")
    expect screen.contains("Give one haircut") and screen.contains("Esc closes this")
    expect screen.lines()[23].starts_with("←→ step a day")
      and screen.lines()[23].ends_with("q quit")
  }
}
