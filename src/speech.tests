import ./booking { Occasion }

test "the longest order fits on a line beside the longest name" {
  occasion = each(Occasion.all)
  bookings = List.filled(each(2, 3), Booking { occasion, day: 42, requests: [] })
  expect "Tomasz: {order(bookings)}".size <= 80
}
