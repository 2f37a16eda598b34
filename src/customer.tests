test "the first customer has an interview next week and a wedding in a month" {
  bookings = Customer.new(each(0..5), 1).bookings
  expect bookings.map(booking => (booking.occasion, booking.day))
    == [(:interview, 7), (:wedding, 30)]
}

test "a seed and a number decide the customer" {
  expect Customer.new(1, 2) == Customer.new(1, 2)
  expect Customer.new(1, 2) != Customer.new(2, 2) and Customer.new(1, 2) != Customer.new(1, 3)
}

test "locks grow at different rates, even if the first ones drawn all came out alike" {
  (seed, number) = each((34654, 1), (23504, 2), (28751, 2))
  expect Set.of(Customer.new(seed, number).hair().growth).size > 1
}

test "a customer has different occasions in order, with sensible requests, and needs a haircut" {
  number = each(1, 2, 3, 4, 5, 6, Int.max_value())
  customer = Customer.new(each(-1, 0, Int.max_value()), number)
  expect customer.bookings.size == if number <= 3 { 2 } else { 3 }
  expect not all_met(customer.bookings, Haircut.uncut(customer.hair()))
  expect (customer.hair().streak is none) == (number is 1 | 2 | 4 | 6)
  for at, booking in customer.bookings {
    expect booking.day > 0 and booking.is_met_by(customer.solution)
    for earlier in customer.bookings[..at] {
      expect earlier.day < booking.day and earlier.occasion != booking.occasion
    }

    topics = Set.of(booking.requests.map(request => request.topic))
    expect topics.size == booking.requests.size
      and topics.size == if number is 1 | 4 { 2 } else { 3 }
    if topics.has(:streak) { expect customer.hair().streak is not none }
  }
}

test "no customer is satisfied by clippers, or by the same amount off everywhere" {
  set_time_limit(120s)
  customer = Customer.new(each(0..5), each(1..=5))
  var evenly = Haircut.uncut(customer.hair()), clipped = Haircut.uncut(customer.hair())
  for round in 1..=16 {
    expect not all_met(customer.bookings, evenly) and not all_met(customer.bookings, clipped)
    for lock in Lock.all {
      _ = evenly.snip(lock)
      if clipped.length_on(0, lock) > 160 - 10 * round { _ = clipped.snip(lock) }
    }
  }
}
