// Proves that every game can be won. The player here knows only what the screen tells her, and does
// only what a key does. The program never calls this module.
import ./app { App }
import ./booking
import ./hair { Lock }

// From any point in any game, cutting to the hints and stepping through the days wins.
pub fn follow_the_hints(edit app: App) {
  claim never panics
  claim terminates
  claim app.is_delighted() and app.customer == old app.customer

  app.rewind()
  for done, lock in Lock.all {
    invariant app.day == 0 and app.customer == old app.customer
    invariant every earlier: Lock { Int(earlier) >= done or is_cut_right(app, earlier) }

    cut_to_hint(edit app, lock)
  }

  step_to_the_end(edit app)
}

spec fn is_cut_right(app: App, lock: Lock) -> Bool {
  app.haircut.snips_of(lock) == app.customer.solution.snips_of(lock)
}

fn cut_to_hint(edit app: App, lock: Lock) {
  proved require app.day == 0
  claim app.day == 0 and app.customer == old app.customer and is_cut_right(app, lock)
  claim every other: Lock {
    other == lock or app.haircut.snips_of(other) == (old app.haircut).snips_of(other)
  }

  app.select(lock)
  app.ask_for_hint()
  wanted = app.hint(lock) else panic("there's no hint")
  while app.haircut.length_on(0, lock) != wanted {
    decreases (app.haircut.length_on(0, lock) - wanted).abs()

    if app.haircut.length_on(0, lock) > wanted { app.snip() } else { app.take_back_snip() }
  }
}

// Any haircut that meets the requests wins, and no other.
pub fn step_to_the_end(edit app: App) {
  proved require app.day == 0
  claim app.is_delighted() == booking.all_met(old app.customer.bookings, old app.haircut)
  claim app.customer == old app.customer

  while app.day < app.customer.last_day() {
    decreases app.customer.last_day() - app.day

    app.step_forward()
  }
}
