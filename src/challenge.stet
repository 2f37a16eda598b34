// Decides whether a customer's requests make a good puzzle.
import ./booking { Booking, all_met }
import ./hair { Hair, Haircut, Lock, longest_on_arrival, shortest, snip_length }

// The haircuts that take no thought: clippers all over, or the same amount off everywhere.
fn lazy_haircuts(hair: Hair) -> List<Haircut> {
  var haircuts = List<Haircut>()
  for amount in 0..longest_on_arrival by snip_length {
    var clipped = Haircut.uncut(hair), trimmed = Haircut.uncut(hair)
    for lock in Lock.all {
      clipped.trim_to(lock, shortest + amount)
      trimmed.trim_to(lock, hair.length_of(lock) - amount)
    }

    haircuts.extend([clipped, trimmed])
  }

  haircuts
}

// The haircuts that differ from this one at a single lock.
fn near_misses(haircut: Haircut) -> List<Haircut> {
  var haircuts = List<Haircut>()
  for lock in Lock.all {
    var shorter = copy haircut, longer = copy haircut
    while shorter.snip(lock) { haircuts.push(shorter) }
    while longer.take_back_snip(lock) { haircuts.push(longer) }
  }

  haircuts
}

// Returns whether some haircut that suits the other bookings misses this one.
fn matters(booking: Booking, bookings: [Booking], haircuts: [Haircut]) -> Bool {
  others = bookings.filter(other => other != booking)
  haircuts.any(haircut => not booking.is_met_by(haircut) and all_met(others, haircut))
}

pub fn is_worth_playing(bookings: [Booking], solution: Haircut) -> Bool {
  if lazy_haircuts(solution.hair).any(haircut => all_met(bookings, haircut)) { return false }
  rivals = near_misses(solution)
  bookings.all(booking => matters(booking, bookings, rivals))
}
