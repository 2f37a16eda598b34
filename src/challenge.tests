import ./request { Request }
import ./samples { even_hair }

// The fringe and the forelock are cut to 50 mm, and the rest is left at 120.
fn short_fringe() -> Haircut {
  var haircut = Haircut.uncut(even_hair(120))
  for lock in [Lock.fringe, Lock.forelock] { haircut.trim_to(lock, 50) }
  haircut
}

fn is_good(first: List<Request>, second: List<Request>) -> Bool {
  bookings = [
    Booking { occasion: :interview, day: 1, requests: first },
    Booking { occasion: :wedding, day: 10, requests: second },
  ]
  expect all_met(bookings, short_fringe())
  is_worth_playing(bookings, short_fringe())
}

test "a puzzle needs locks of different lengths, and every booking has to matter" {
  expect is_good([:brow_clear], [:ear_hidden])
  expect not is_good([:brow_clear], [:brow_grazed])  // Clippers would do.
  expect not is_good([:brow_clear, :ear_hidden], [:ear_hidden])
}

test "it's no puzzle if the same amount off everywhere would do, though clippers wouldn't" {
  var hair = even_hair(160)
  for lock in [Lock.fringe, Lock.forelock] { hair.lengths[Int(lock)] = 90 }
  bookings = [Booking { occasion: :interview, day: 1, requests: [:brow_clear, :past_collar] }]
  for length in 0..=160 { expect not all_met(bookings, clipped_to(hair, length)) }

  solution = shortened_by(hair, 40)
  expect all_met(bookings, solution) and matters(bookings[0], bookings, near_misses(solution))
  expect not is_worth_playing(bookings, solution)
}
