// The state of a game, and what the player can do to it. This module knows nothing about the
// screen.
import ./booking { Booking, all_met }
import ./customer { Customer, Number }
import ./hair { Day, Haircut, Length, Lock, lock_count }
import ./picture { Picture }
import ./request { Request }

// Why the last key did nothing.
pub table Refusal | message: Str {
  not_in_chair    | "You can only cut in the chair. Press r to rewind."
  too_short       | "That lock is as short as the scissors go."
  not_snipped     | "That lock is as long as it was when it came in."
  not_finished    | "This customer isn't happy yet."
}

// What the player has seen of a request. It's `outdated` if the hair has been recut since.
pub type Verdict = unseen | current(is_met: Bool) | outdated(was_met: Bool)

pub type App {
  pub readonly seed: Int,
  pub readonly number: Number,
  pub readonly customer: Customer,
  pub readonly haircut: Haircut,
  pub readonly day: Day = 0,
  pub readonly selected: Lock = :fringe,
  pub readonly refusal: Refusal? = none,
  pub is_showing_help: Bool = false,
  // The locks for which the player has asked to see a length that works.
  pub readonly hinted: Set<Lock> = Set(),
  // Whether the days are passing by themselves, until the next occasion.
  pub readonly is_running: Bool = false,
  // The haircut that each day was last seen with.
  seen: Map<Day, Haircut> = Map(),
}
  // The player cuts the same hair that the requests came from.
  claim @haircut.hair == @customer.solution.hair
  // Until the next customer is called, the requests stay as they are, and so does the haircut
  // outside the chair.
  claim every method {
    if @number == old @number {
      @customer == old @customer and (old @day == 0 or @haircut == old @haircut)
    }
  }

pub fn App.new(seed: Int, number: Number) -> App {
  claim result.seed == seed and result.number == number and result.day == 0
  claim every lock: Lock {
    result.haircut.snips_of(lock) == 0 and result.hint(lock) is none
  }

  customer = Customer.new(seed, number)
  App { seed, number, customer, haircut: Haircut.uncut(customer.hair()) }
}

pub fn App.is_in_chair(self) -> Bool { @day == 0 }

pub fn App.select(edit self, lock: Lock) {
  claim identical(self, App { ..old self, selected: lock, refusal: none })

  @selected = lock
  @refusal = none
}

// The selection goes around the head, so the fringe comes after the temple.
pub fn App.select_next(edit self) {
  claim identical(self, App { ..old self, selected: @selected, refusal: none })

  @select(Lock.all[(Int(@selected) + 1) % lock_count])
}

pub fn App.select_previous(edit self) {
  claim identical(self, App { ..old self, selected: @selected, refusal: none })

  @select(Lock.all[(Int(@selected) + lock_count - 1) % lock_count])
}

pub fn App.snip(edit self) {
  claim every lock: Lock {
    @haircut.length_on(0, lock) <= (old @haircut).length_on(0, lock)
  }

  claim if old @day > 0 { @haircut == old @haircut }

  // In the chair it takes 10 mm off the selected lock and no other, unless less would be left.
  claim (@refusal is none) == (@day == 0 and (old @haircut).length_on(0, @selected) >= 20)
  claim every lock: Lock {
    (old @haircut).length_on(0, lock) - @haircut.length_on(0, lock)
      == if lock == @selected and @refusal is none { 10 } else { 0 }
  }

  claim identical(self, App { ..old self, haircut: @haircut, refusal: @refusal })

  @refusal = if not @is_in_chair() {
    :not_in_chair
  } else if @haircut.snip(@selected) {
    none
  } else {
    :too_short
  }
}

pub fn App.take_back_snip(edit self) {
  claim if old @day > 0 { @haircut == old @haircut }

  // In the chair it puts 10 mm back on the selected lock and no other, if that has been cut.
  claim (@refusal is none) == (@day == 0 and (old @haircut).snips_of(@selected) > 0)
  claim every lock: Lock {
    @haircut.length_on(0, lock) - (old @haircut).length_on(0, lock)
      == if lock == @selected and @refusal is none { 10 } else { 0 }
  }

  claim identical(self, App { ..old self, haircut: @haircut, refusal: @refusal })

  @refusal = if not @is_in_chair() {
    :not_in_chair
  } else if @haircut.take_back_snip(@selected) {
    none
  } else {
    :not_snipped
  }
}

pub fn App.ask_for_hint(edit self) {
  claim every lock: Lock {
    @hinted.has(lock) == (lock == @selected or (old @hinted).has(lock))
  }

  claim identical(self, App { ..old self, hinted: @hinted, refusal: none })

  @hinted.add(@selected)
  @refusal = none
}

// Hints all come from one haircut, so together they always work.
pub fn App.hint(self, lock: Lock) -> Length? {
  claim (result is not none) == @hinted.has(lock)
  claim if result is some(length) { length == @customer.solution.length_on(0, lock) }

  if @hinted.has(lock) { @customer.solution.length_on(0, lock) } else { none }
}

fn App.go_to(edit self, day: Day) {
  @day = day
  @seen[day] = @haircut
  @is_running = false
  @refusal = none
}

pub fn App.step_forward(edit self) {
  claim @haircut == old @haircut

  if @day < @customer.last_day() { @go_to(@day + 1) }
}

pub fn App.step_back(edit self) {
  claim @haircut == old @haircut

  if @day > 0 { @go_to(@day - 1) }
}

pub fn App.rewind(edit self) {
  claim @haircut == old @haircut and @day == 0

  @go_to(0)
}

// Takes one step of a run, which stops at the next occasion.
pub fn App.run_one_day(edit self) {
  claim @haircut == old @haircut

  @step_forward()
  @is_running = @todays_booking() is none
}

// Starts a run, or skips to the end of one. After the last occasion it goes back to the chair.
pub fn App.go_on(edit self) {
  claim @haircut == old @haircut

  if @day == @customer.last_day() { return @rewind() }
  if not @is_running { return @run_one_day() }
  while @is_running { @run_one_day() }
}

pub fn App.todays_booking(self) -> Booking? {
  @customer.bookings.first_where(booking => booking.day == @day)
}

pub fn App.verdict(self, booking: Booking, request: Request) -> Verdict {
  claim if result is :current(is_met) {
    is_met == request.is_met_by(Picture.of(@haircut, booking.day))
  }

  tried = @seen.get(booking.day) else return :unseen
  is_met = request.is_met_by(Picture.of(tried, booking.day))
  if tried == @haircut { :current(is_met) } else { :outdated(is_met) }
}

fn App.has_seen_every_booking(self) -> Bool {
  @customer.bookings.all(booking => @seen.get(booking.day) == @haircut)
}

pub fn App.is_delighted(self) -> Bool {
  // Nobody leaves happy and is then let down on the day.
  claim if result {
    every booking in @customer.bookings {
      every request in booking.requests { request.is_met_by(Picture.of(@haircut, booking.day)) }
    }
  }

  @has_seen_every_booking() and all_met(@customer.bookings, @haircut)
}

pub fn App.call_next_customer(edit self) {
  claim (@number != old @number) == (old self).is_delighted()
  claim if (old self).is_delighted() {
    identical(self, App.new(old @seed, old @number + 1))
  } else {
    identical(self, App { ..old self, refusal: :not_finished })
  }

  if @is_delighted() { self = App.new(@seed, @number + 1) } else { @refusal = :not_finished }
}
