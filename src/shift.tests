import ./samples { delight, game_in, serve }

test rank {
  6   => "Apprentice"
  59  => "Apprentice"
  60  => "Barber"
  99  => "Barber"
  100 => "Master barber"
  120 => "Master barber"
}

test "a customer who isn't delighted stays, and pays nothing" {
  var shift = Shift.new(1)
  shift.make(:call_next)
  expect game_in(shift).number == 1 and game_in(shift).refusal == :not_finished
  expect shift.takings() == 0
}

test "a delighted customer pays once, the tip as it then stands" {
  (has_late_hint, takings) = each((false, 20), (true, 18))
  var shift = Shift.new(1)
  delight(edit shift)
  if has_late_hint { shift.make(:ask_for_hint) }
  expect shift.takings() == 0
  shift.make(:call_next)
  expect shift.takings() == takings and shift.app == App.new(1, 2)
  shift.make(:call_next)
  expect shift.takings() == takings and game_in(shift).number == 2
}

test "10 hints still make a master barber, but not with one more try" {
  (tries, total, title) = each((1, 100, "Master barber"), (2, 99, "Barber"))
  var shift = Shift.new(1)
  for hints in [9, 0, 1, 0, 0] { serve(edit shift, hints) }
  expect shift.best() == 0
  serve(edit shift, tries: tries)
  expect shift.app is none and shift.takings() == total and shift.best() == total
  expect rank(shift.takings()) == title
}

test "the next shift is on the next seed, and keeps only the best total" {
  (seed, earlier, next_seed, best) =
    each((1, 0, 2, 12), (-1, 11, 0, 12), (Int.max_value(), 13, 0, 13))
  var shift = Shift.new(seed, earlier)
  for _ in 0..6 { serve(edit shift, hints: 9) }
  shift.start_next()
  expect shift == Shift.new(next_seed, best)
}

fn reread(shift: Shift) -> Shift {
  Shift.resume(json.decode_saved<SavedShift>(json.encode(shift.saved())))
}

// A key is often held down, so that the runs reach the shortest length and the last day.
type Moves = List<(Move, u8)> where it.size <= 20

test "a shift comes back from its save as it was, with the days stopped" (moves: Moves) {
  set_time_limit(120s)
  var shift = Shift.new(1, earlier_best: 50)
  for (move, repeats) in moves {
    for _ in 0..=repeats % 16 { shift.make(move) }
  }

  back = reread(shift)
  (before, after) = (game_in(shift), game_in(back))
  expect not after.is_running and back.best() == 50
  expect (after.haircut, after.day, after.selected) == (before.haircut, before.day, before.selected)
  expect (after.customer, after.hinted, after.tried)
    == (before.customer, before.hinted, before.tried)
  for booking in before.customer.bookings {
    for request in booking.requests {
      expect after.verdict(booking, request) == before.verdict(booking, request)
    }
  }
}

test "a shift comes back whole at each customer, delighted or new, and at the till" {
  var shift = Shift.new(each(Int.min_value(), Int.max_value()))
  for hints in 0..6 {
    delight(edit shift, hints, tries: 3)
    expect reread(shift) == shift
    shift.make(:call_next)
    expect reread(shift) == shift
  }
}

test "a save is refused unless its customers add up" {
  saved = Shift.new(1).saved()
  tally = Tally { hints: 0, tries: 1 }
  expect Shift.resume(SavedShift { ..saved, paid: List.filled(6, tally) }) fails :seventh_customer
  expect Shift.resume(SavedShift {
    ..saved,
    paid: List.filled(7, tally),
    game: none,
  }) fails :seventh_customer

  expect Shift.resume(SavedShift {
    ..saved,
    paid: List.filled(5, tally),
    game: none,
  }) fails :early_closing

  expect Shift.resume(SavedShift {
    ..saved,
    paid: [Tally { hints: 0, tries: 0 }],
  }) fails :unearned_tip
}
