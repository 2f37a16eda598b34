import ./request { Request }
import ./samples { even_hair }

// The fringe is cut to 50 mm, and the rest is left at 120.
fn short_fringe() -> Haircut {
  var haircut = Haircut.uncut(even_hair(120))
  for lock in [Lock.fringe, Lock.forelock] { haircut.trim_to(lock, 50) }
  haircut
}

fn is_good(first: List<Request>, second: List<Request>) -> Bool {
  bookings = [
    Booking { occasion: :interview, day: 1, requests: first },
    Booking { occasion: :wedding, day: 10, requests: second },
  ]
  expect all_met(bookings, short_fringe())
  is_worth_playing(bookings, short_fringe())
}

test "a puzzle needs locks of different lengths, and every booking has to matter" {
  expect is_good([:brow_clear], [:ear_hidden])
  expect not is_good([:brow_clear], [:brow_grazed])  // Clippers would do.
  expect not is_good([:brow_clear, :ear_hidden], [:ear_hidden])
}
