import ./samples { delight, game_in, serve }

test rank {
  6   => "Apprentice"
  59  => "Apprentice"
  60  => "Barber"
  99  => "Barber"
  100 => "Master barber"
  120 => "Master barber"
}

test "a customer who isn't delighted stays, and pays nothing" {
  var shift = Shift.new(1)
  shift.make(:call_next)
  expect game_in(shift).number == 1 and game_in(shift).refusal == :not_finished
  expect shift.takings() == 0
}

test "a delighted customer pays once, the tip as it then stands" {
  (has_late_hint, takings) = each((false, 20), (true, 18))
  var shift = Shift.new(1)
  delight(edit shift)
  if has_late_hint { shift.make(:ask_for_hint) }
  expect shift.takings() == 0
  shift.make(:call_next)
  expect shift.takings() == takings and shift.app == App.new(1, 2)
  shift.make(:call_next)
  expect shift.takings() == takings and game_in(shift).number == 2
}

test "10 hints still make a master barber, but not with one more try" {
  (tries, total, title) = each((1, 100, "Master barber"), (2, 99, "Barber"))
  var shift = Shift.new(1)
  for hints in [9, 0, 1, 0, 0] { serve(edit shift, hints) }
  expect shift.best() == 0
  serve(edit shift, tries: tries)
  expect shift.app is none and shift.takings() == total and shift.best() == total
  expect rank(shift.takings()) == title
}

test "the next shift is on the next seed, and keeps only the best total" {
  (seed, earlier, next_seed, best) =
    each((1, 0, 2, 12), (-1, 11, 0, 12), (Int.max_value(), 13, 0, 13))
  var shift = Shift.new(seed, earlier)
  for _ in 0..6 { serve(edit shift, hints: 9) }
  shift.make(:call_next)
  expect shift == Shift.new(next_seed, best)
}
