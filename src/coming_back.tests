test "days that were running have stopped on coming back" {
  var running = Shift.new(1), stepped = Shift.new(1)
  running.make(:go_on)
  stepped.make(:step_forward)
  expect come_back_to(running) == stepped
}
