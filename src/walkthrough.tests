test "the hints rescue a game in which a lock was cut too short" {
  var app = App.new(1, each(1, 5))
  for _ in 0..16 { app.snip() }
  app.go_on()
  follow_the_hints(edit app)
  expect app.is_delighted()
}
