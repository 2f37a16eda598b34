// Makes up customers. The haircut comes first, and the requests are read off its pictures, so
// there's always an answer.
import random { Rng }
import ./booking { Booking, Occasion, all_met }
import ./challenge
import ./hair {
  Day, Hair, Haircut, Lock, fastest_growth, lock_count, longest_on_arrival, snip_length,
}
import ./picture { Picture }
import ./request { Request }

// Customers are numbered from 1, and the later ones ask for more.
pub type Number = Int where it >= 1

pub type Customer { pub readonly solution: Haircut, pub readonly bookings: List<Booking> }
  // One haircut, which can be given, meets every request.
  claim all_met(@bookings, @solution)
  // The locks don't all grow at the same rate.
  claim any lock: Lock {
    @solution.hair.growth_of(lock) != @solution.hair.growth_of(:fringe)
  }
  // There's something to do, and no more than the screen has room for.
  claim 2 <= @bookings.size <= 3
  claim every booking in @bookings { 2 <= booking.requests.size <= 3 }
  // The occasions come in order, each on a day of its own after the day in the chair.
  claim every booking in @bookings { booking.day > 0 }
  claim every at in 1..@bookings.size { @bookings[at - 1].day < @bookings[at].day }

pub fn Customer.hair(self) -> Hair { @solution.hair }

pub fn Customer.last_day(self) -> Day {
  claim never panics
  claim any booking in @bookings { booking.day == result }
  claim every booking in @bookings { booking.day <= result }

  @bookings.last()?.day else panic("a customer has bookings")
}

// What to book: one of these occasions, on one of these days.
type Slot { occasions: List<Occasion>, earliest: Day, latest: Day }

fn slots_for(number: Number) -> List<Slot> {
  claim 2 <= result.size <= 3
  claim every slot in result { 0 < slot.earliest <= slot.latest }
  claim every at in 1..result.size { result[at - 1].latest < result[at].earliest }

  if number == 1 {
    return [
      Slot { occasions: [:interview], earliest: 7, latest: 7 },
      Slot { occasions: [:wedding], earliest: 30, latest: 30 },
    ]
  }

  spans: List<(Day, Day)> = if number <= 3 {
    [(3, 12), (20, 35)]
  } else {
    [(3, 8), (14, 21), (28, 42)]
  }

  spans.map(((earliest, latest)) => Slot { occasions: copy Occasion.all, earliest, latest })
}

table requests_per_booking(number: Number) -> Size {
  1 or 4 => 2
  else   => 3
}

// The same seed and number always give the same customer.
pub fn Customer.new(seed: Int, number: Number) -> Customer {
  claim not challenge.has_lazy_answer(result.bookings, result.hair())

  var rng = random.stream(seed, number)
  loop {
    customer = propose(edit rng, number) else continue
    if challenge.is_worth_playing(customer.bookings, customer.solution) { return customer }
  }
}

// Returns none if the haircut that it happened on doesn't suit enough occasions, or if all of the
// locks grow alike.
fn propose(edit rng: Rng, number: Number) -> Customer? {
  solution =
    random_haircut(edit rng, random_hair(edit rng, has_streak: number >= 3 and number % 2 == 1))
  var bookings = List<Booking>()
  slots = slots_for(number)
  for done, slot in slots {
    invariant bookings.size == done
    invariant if done > 0 { bookings[done - 1].day <= slots[done - 1].latest }
    invariant every at in 1..done { bookings[at - 1].day < bookings[at].day }
    invariant every booking in bookings { booking.day > 0 and 2 <= booking.requests.size <= 3 }

    unused =
      slot.occasions.filter(occasion => bookings.all(booking => booking.occasion != occasion))
    day = rng.between(slot.earliest, slot.latest)
    bookings.push(try book(edit rng, unused, day, solution, requests_per_booking(number)))
  }

  hair = solution.hair
  if Lock.all.all(lock => hair.growth_of(lock) == hair.growth_of(:fringe)) { return none }
  Customer { solution, bookings }
}

// Picks one of the occasions, and asks for `count` things that the solution shows on that day.
fn book(
  edit rng: Rng,
  occasions: [Occasion],
  day: Day,
  solution: Haircut,
  count: Size,
) -> Booking? {
  claim if result is some(booking) { booking.is_met_by(solution) }
  claim if result is some(booking) { booking.day == day and booking.requests.size == count }

  picture = Picture.of(solution, day)
  for occasion in rng.sample(occasions, occasions.size) {
    tastes = pick_tastes(edit rng, occasion, solution.hair)
    met = tastes.filter(request => request.is_met_by(picture))
    if met.size >= count {
      return Booking { occasion, day, requests: copy met[..count] }
    }
  }

  none
}

// Returns one of the occasion's tastes on each topic, in a random order.
fn pick_tastes(edit rng: Rng, occasion: Occasion, hair: Hair) -> List<Request> {
  var tastes = occasion.tastes(), picked = List<Request>()
  rng.shuffle(edit tastes)
  for request in tastes {
    if request.topic is :streak and hair.streak is none { continue }
    if picked.all(other => other.topic != request.topic) { picked.push(request) }
  }

  picked
}

const cowlick_places: [Lock; 3] = [:forelock, :top, :crown]

// Each of these has a neighbor that can hide it.
const streak_places: [Lock; 3] = [:fringe, :above_ear, :back]

fn random_hair(edit rng: Rng, has_streak: Bool) -> Hair {
  var hair = Hair {
    lengths: [longest_on_arrival; lock_count],
    growth: [1; lock_count],
    cowlick: cowlick_places[rng.below(cowlick_places.size)],
    awkward_length: snip_length * rng.between(5, 9),
    streak: if has_streak { rng.choice(streak_places) } else { none },
  }

  for edit length in hair.lengths { length -= snip_length * rng.below(8) }
  for edit growth in hair.growth { growth = rng.between(1, fastest_growth) }
  hair
}

fn random_haircut(edit rng: Rng, hair: Hair) -> Haircut {
  var haircut = Haircut.uncut(hair)
  for lock in Lock.all {
    // The shorter of two draws, since weeks of growth will bury a cut that starts out long.
    length = min(rng.below(hair.length_of(lock)), rng.below(hair.length_of(lock))) + snip_length
    haircut.trim_to(lock, length)
  }

  haircut
}
