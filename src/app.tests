fn App.recut(edit self, wanted: Haircut) {
  @rewind()
  for lock in Lock.all {
    @select(lock)
    while @haircut.snips_of(lock) < wanted.snips_of(lock) { @snip() }
    while @haircut.snips_of(lock) > wanted.snips_of(lock) { @take_back_snip() }
  }
}

fn App.step_to(edit self, day: Day) {
  while @day < day { @step_forward() }
}

test "suiting each occasion with a different haircut isn't enough" {
  var app = App.new(1, 1)
  [interview, wedding] =
    copy app.customer.bookings else panic("the first customer has two bookings")
  app.step_to(wedding.day)
  expect wedding.requests.all(request => app.verdict(wedding, request) == :current(true))

  var cropped = copy app.haircut
  for lock in Lock.all { cropped.trim_to(lock, 10) }
  app.recut(cropped)
  app.step_to(interview.day)
  expect interview.requests.all(request => app.verdict(interview, request) == :current(true))
  expect wedding.requests.all(request => app.verdict(wedding, request) == :outdated(true))
  expect not app.is_delighted()

  app.step_to(wedding.day)
  expect not app.is_delighted()
}

test "any haircut that meets the requests will do, and not just the one that they came from" {
  var app = App.new(1, 1), other = copy app.customer.solution
  expect other.snip(:temple)
  app.recut(other)
  app.step_to(30)
  expect app.is_delighted()
}
