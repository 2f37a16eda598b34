// Decides whether a customer's requests make a good puzzle.
import ./booking { Booking, all_met }
import ./hair { Hair, Haircut, Lock, Snips, longest_on_arrival, snip_length, trimmed }

type Amount = Int where 0 <= it <= longest_on_arrival

pub fn clipped_to(hair: Hair, length: Amount) -> Haircut {
  claim never panics
  claim terminates
  claim result.hair == hair
  claim every lock: Lock {
    result.length_on(0, lock) == trimmed(hair.length_of(lock), length)
  }

  var haircut = Haircut.uncut(hair)
  for lock in Lock.all { haircut.trim_to(lock, length) }
  haircut
}

pub fn shortened_by(hair: Hair, amount: Amount) -> Haircut {
  claim never panics
  claim terminates
  claim result.hair == hair
  claim every lock: Lock {
    result.length_on(0, lock) == trimmed(hair.length_of(lock), hair.length_of(lock) - amount)
  }

  var haircut = Haircut.uncut(hair)
  for lock in Lock.all { haircut.trim_to(lock, hair.length_of(lock) - amount) }
  haircut
}

// Returns whether a haircut that takes no thought would do: clippers all over, or the same amount
// off everywhere, which may be nothing.
pub fn has_lazy_answer(bookings: [Booking], hair: Hair) -> Bool {
  claim never panics
  claim terminates
  claim result == any snips: Snips {
    all_met(bookings, clipped_to(hair, snips * snip_length))
      or all_met(bookings, shortened_by(hair, snips * snip_length))
  }

  for snips in 0..=longest_on_arrival / snip_length {
    if all_met(bookings, clipped_to(hair, snips * snip_length)) { return true }
    if all_met(bookings, shortened_by(hair, snips * snip_length)) { return true }
  }

  false
}

// The haircuts that differ from this one at a single lock.
fn near_misses(haircut: Haircut) -> List<Haircut> {
  var haircuts = List<Haircut>()
  for lock in Lock.all {
    var shorter = copy haircut, longer = copy haircut
    while shorter.snip(lock) { haircuts.push(shorter) }
    while longer.take_back_snip(lock) { haircuts.push(longer) }
  }

  haircuts
}

// Returns whether some haircut that suits the other bookings misses this one.
fn matters(booking: Booking, bookings: [Booking], haircuts: [Haircut]) -> Bool {
  others = bookings.filter(other => other != booking)
  haircuts.any(haircut => not booking.is_met_by(haircut) and all_met(others, haircut))
}

pub fn is_worth_playing(bookings: [Booking], solution: Haircut) -> Bool {
  if has_lazy_answer(bookings, solution.hair) { return false }
  rivals = near_misses(solution)
  bookings.all(booking => matters(booking, bookings, rivals))
}
