import ./app { Move }

test "days that were running have stopped on coming back" {
  var running = Shift.new(1), stepped = Shift.new(1)
  running.make(:go_on)
  stepped.make(:step_forward)
  expect come_back_to(running) == stepped
}

test "a lock that was lit is still selected on coming back, but unlit" {
  var lit = Shift.new(1), unlit = Shift.new(1)
  for move in [Move.step_forward, :select(:crown)] { lit.make(move) }
  for move in [Move.select(:crown), :step_forward] { unlit.make(move) }
  expect lit != unlit and come_back_to(lit) == unlit
}
