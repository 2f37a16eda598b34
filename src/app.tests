import ./samples { recut, step_to }

test "suiting each occasion with a different haircut isn't enough" {
  var app = App.new(1, 1)
  [interview, wedding] =
    copy app.customer.bookings else panic("the first customer has two bookings")
  step_to(edit app, wedding.day)
  expect wedding.requests.all(request => app.verdict(wedding, request) == :current(true))

  var cropped = copy app.haircut
  for lock in Lock.all { cropped.trim_to(lock, 10) }
  recut(edit app, cropped)
  step_to(edit app, interview.day)
  expect interview.requests.all(request => app.verdict(interview, request) == :current(true))
  expect wedding.requests.all(request => app.verdict(wedding, request) == :outdated(true))
  expect not app.is_delighted()

  step_to(edit app, wedding.day)
  expect not app.is_delighted()
}

test "any haircut that meets the requests will do, and not just the one that they came from" {
  var app = App.new(1, 1), other = copy app.customer.solution
  expect other.snip(:temple)
  recut(edit app, other)
  step_to(edit app, 30)
  expect app.is_delighted()
}
