import ./samples { recut, step_to }

test "suiting each occasion with a different haircut isn't enough" {
  var app = App.new(1, 1)
  [interview, wedding] =
    copy app.customer.bookings else panic("the first customer has two bookings")
  step_to(edit app, wedding.day)
  expect wedding.requests.all(request => app.verdict(wedding, request) == :current(true))

  var cropped = copy app.haircut
  for lock in Lock.all { cropped.trim_to(lock, 10) }
  recut(edit app, cropped)
  step_to(edit app, interview.day)
  expect interview.requests.all(request => app.verdict(interview, request) == :current(true))
  expect wedding.requests.all(request => app.verdict(wedding, request) == :outdated(true))
  expect not app.is_delighted()

  step_to(edit app, wedding.day)
  expect not app.is_delighted()
}

test "any haircut that meets the requests will do, and not just the one that they came from" {
  var app = App.new(1, 1), other = copy app.customer.solution
  expect other.snip(:temple)
  recut(edit app, other)
  step_to(edit app, 30)
  expect app.is_delighted()
}

test "a haircut is a try once it leaves the chair, even uncut or for one day" {
  var app = App.new(1, 1)
  for move in [Move.snip, :rewind, :step_back, :take_back_snip, :call_next] { app.make(move) }
  expect app.tally() == Tally { hints: 0, tries: 0 }
  app.make(each(Move.step_forward, :go_on))
  expect app.tally() == Tally { hints: 0, tries: 1 }
  step_to(edit app, 30)
  expect app.tally() == Tally { hints: 0, tries: 1 }
}

test "going back to any earlier haircut is free, even once its marks have gone" {
  var app = App.new(1, 1)
  for (move, tries) in [
    (Move.snip, 1),
    (:snip, 2),
    (:snip, 3),
    (:take_back_snip, 3),
    (:take_back_snip, 3),
    (:take_back_snip, 4),
  ] {
    app.make(move)
    step_to(edit app, 30)
    app.rewind()
    expect app.tally().tries == tries
  }
}

test "a lock's hint counts once" {
  var app = App.new(1, 1)
  for lock in [Lock.fringe, :fringe, :top, :fringe] {
    app.select(lock)
    app.ask_for_hint()
  }

  expect app.tally() == Tally { hints: 2, tries: 0 }
}

test "any way of picking a lock lights it, but only out of the chair" {
  var app = App.new(1, 1)
  pick = each(Move.select(:fringe), :select(:crown), :select_next, :select_previous)
  app.make(pick)
  app.step_forward()
  expect not app.is_lit
  app.make(pick)
  expect app.is_lit
}

test "any way back to the chair puts the light out" {
  (day, move) = each((1, Move.step_back), (7, :rewind), (30, :go_on), (30, :call_next))
  var app = App.new(1, 1)
  recut(edit app, copy app.customer.solution)
  step_to(edit app, day)
  app.select(:crown)
  app.make(move)
  expect app.is_in_chair()
  app.step_forward()
  expect not app.is_lit
}

test "putting out the light keeps the selection, and does nothing if there's no light" {
  var app = App.new(1, 1)
  app.select(:crown)
  step_to(edit app, each(0, 7))
  app.call_next_customer()
  refused = copy app
  app.put_out_light()
  expect app == refused

  app.select(:crown)
  app.put_out_light()
  expect app == App { ..refused, refusal: none }
}
