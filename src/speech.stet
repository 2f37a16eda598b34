// What the customer says.
import ./app { App }
import ./booking { Booking }

fn when(booking: Booking) -> Text {
  match booking.day {
    7 => "next week"
    30 => "in a month"
    else => "in {booking.day} days"
  }
}

fn order(bookings: [Booking]) -> Text {
  if bookings is [first, second] {
    return "Make me {first.occasion.look} {when(first)} and {second.occasion.look} {when(second)}."
  }

  // A longer list wouldn't fit on the line with its days.
  "Make me {bookings.map(booking => booking.occasion.look).join(", then ")}."
}

fn reaction(app: App, booking: Booking) -> Text {
  missed = booking.requests.first_where(request => app.verdict(booking, request) != :current(true))
  match missed {
    some(request) => "Oh no! I asked for {request.wording.lower_ascii()}."
    none => "Just what I wanted today. I look {booking.occasion.look}!"
  }
}

// Returns none on a day with no occasion.
pub fn line(app: App) -> Text? {
  if app.is_delighted() { return "Perfect, every time! Thank you." }
  if app.is_in_chair() { return order(app.customer.bookings) }
  reaction(app, try app.todays_booking())
}
