// The state of a game, and what the player can do to it. This module knows nothing about the
// screen.
part saved_game

import ./booking { Booking, all_met }
import ./customer { Customer, Number }
import ./hair { Cut, Day, Haircut, Length, Lock, lock_count }
import ./picture { Picture }
import ./request { Request }
import ./tips { Tally }

// Why the last key did nothing.
pub table Refusal | message: Str {
  not_in_chair    | "You can only cut in the chair. Press r to rewind."
  too_short       | "That lock is as short as the scissors go."
  not_snipped     | "That lock is as long as it was when it came in."
  not_finished    | "This customer isn't happy yet."
}

// What the player has seen of a request. It's `outdated` if the hair has been recut since.
pub type Verdict = unseen | current(is_met: Bool) | outdated(was_met: Bool)

// All that a key or a passing day can do to a game.
pub type Move =
  | select(Lock)
  | select_next
  | select_previous
  | put_out_light
  | snip
  | take_back_snip
  | ask_for_hint
  | step_forward
  | step_back
  | rewind
  | run_one_day
  | go_on
  | call_next

pub type App {
  pub readonly seed: Int,
  pub readonly number: Number,
  pub readonly customer: Customer,
  pub readonly haircut: Haircut,
  pub readonly day: Day = 0,
  pub readonly selected: Lock = :fringe,
  // Whether the selected lock has been lit up since the haircut left the chair.
  pub readonly is_lit: Bool = false,
  pub readonly refusal: Refusal? = none,
  // The locks for which the player has asked to see a length that works.
  pub readonly hinted: Set<Lock> = Set(),
  // Whether the days are passing by themselves, until the next occasion.
  pub readonly is_running: Bool = false,
  // Every haircut that has left the chair.
  pub readonly tried: Set<Cut> = Set(),
  // What each day was last seen with, from day 1 to the furthest that has been reached.
  seen: List<Cut> = [],
}
  // The player cuts the same hair that the requests came from.
  claim @haircut.hair == @customer.solution.hair
  claim @day <= @seen.size <= @customer.last_day()
  // A haircut always leaves the chair unlit.
  claim @day > 0 or not @is_lit
  // The day on the screen and those on the way to it count as seen, so their marks are never
  // missing or out of date.
  claim every day in 1..=@day { @seen_on(day) == @haircut.snips }
  // No mark comes free: each is from a haircut that counts as a try.
  claim every cut in @seen { @tried.has(cut) }
  claim @tried.is_empty() == @seen.is_empty()
  claim every cut in @tried { @haircut.hair.allows(cut) }
  // Until the next customer is called, the requests stay as they are, and so does the haircut
  // outside the chair.
  claim every method {
    if @number == old @number {
      @customer == old @customer and (old @day == 0 or @haircut == old @haircut)
    }
  }
  // Nothing sends a customer away with a request unmet.
  claim every method {
    @number == old @number or all_met(old @customer.bookings, old @haircut)
  }

pub fn App.new(seed: Int, number: Number) -> App {
  claim result.seed == seed and result.number == number and result.day == 0
  claim result.customer == Customer.new(seed, number)
  claim every lock: Lock {
    result.haircut.snips_of(lock) == 0 and result.hint(lock) is none
  }

  claim result.seen.is_empty() and result.hinted.is_empty() and result.tried.is_empty()

  customer = Customer.new(seed, number)
  App { seed, number, customer, haircut: Haircut.uncut(customer.hair()) }
}

pub fn App.is_in_chair(self) -> Bool { @day == 0 }

pub fn App.select(edit self, lock: Lock) {
  claim identical(self, App { ..old self, selected: lock, is_lit: @day > 0, refusal: none })

  @selected = lock
  @is_lit = not @is_in_chair()
  @refusal = none
}

// The selection goes around the head, so the fringe comes after the temple.
pub fn App.select_next(edit self) {
  claim identical(self, App { ..old self, selected: @selected, is_lit: @day > 0, refusal: none })

  @select(Lock.all[(Int(@selected) + 1) % lock_count])
}

pub fn App.select_previous(edit self) {
  claim identical(self, App { ..old self, selected: @selected, is_lit: @day > 0, refusal: none })

  @select(Lock.all[(Int(@selected) + lock_count - 1) % lock_count])
}

pub fn App.put_out_light(edit self) {
  claim identical(
    self,
    if old @is_lit { App { ..old self, is_lit: false, refusal: none } } else { old self },
  )

  if not @is_lit { return }
  @is_lit = false
  @refusal = none
}

pub fn App.snip(edit self) {
  claim every lock: Lock {
    @haircut.length_on(0, lock) <= (old @haircut).length_on(0, lock)
  }

  claim if old @day > 0 { @haircut == old @haircut }

  // In the chair it takes 10 mm off the selected lock and no other, unless less would be left.
  claim (@refusal is none) == (@day == 0 and (old @haircut).length_on(0, @selected) >= 20)
  claim every lock: Lock {
    (old @haircut).length_on(0, lock) - @haircut.length_on(0, lock)
      == if lock == @selected and @refusal is none { 10 } else { 0 }
  }

  claim identical(self, App { ..old self, haircut: @haircut, refusal: @refusal })

  @refusal = if not @is_in_chair() {
    :not_in_chair
  } else if @haircut.snip(@selected) {
    none
  } else {
    :too_short
  }
}

pub fn App.take_back_snip(edit self) {
  claim if old @day > 0 { @haircut == old @haircut }

  // In the chair it puts 10 mm back on the selected lock and no other, if that has been cut.
  claim (@refusal is none) == (@day == 0 and (old @haircut).snips_of(@selected) > 0)
  claim every lock: Lock {
    @haircut.length_on(0, lock) - (old @haircut).length_on(0, lock)
      == if lock == @selected and @refusal is none { 10 } else { 0 }
  }

  claim identical(self, App { ..old self, haircut: @haircut, refusal: @refusal })

  @refusal = if not @is_in_chair() {
    :not_in_chair
  } else if @haircut.take_back_snip(@selected) {
    none
  } else {
    :not_snipped
  }
}

pub fn App.ask_for_hint(edit self) {
  claim every lock: Lock {
    @hinted.has(lock) == (lock == @selected or (old @hinted).has(lock))
  }

  claim identical(self, App { ..old self, hinted: @hinted, refusal: none })

  @hinted.add(@selected)
  @refusal = none
}

// Hints all come from one haircut, so together they always work.
pub fn App.hint(self, lock: Lock) -> Length? {
  claim (result is not none) == @hinted.has(lock)
  claim if result is some(length) { length == @customer.solution.length_on(0, lock) }

  if @hinted.has(lock) { @customer.solution.length_on(0, lock) } else { none }
}

pub fn App.tally(self) -> Tally {
  claim never panics
  claim result.hints == @hinted.size and result.tries == @tried.size

  proof pigeonhole_in_range(@hinted.keys(), lock => Int(lock), 0, lock_count)
  Tally { hints: @hinted.size, tries: @tried.size }
}

// Returns what a day was last seen with, or none if it has never been reached.
fn App.seen_on(self, day: Day) -> Cut? {
  claim (result is not none) == (1 <= day <= @seen.size)

  @seen.get(day - 1)
}

// Says that the player last saw this day with the present haircut.
pub spec fn App.has_seen(self, day: Day) -> Bool { @seen_on(day) == @haircut.snips }

// Says that `after` remembers what `before` had seen, and has seen nothing more but its own day.
spec fn sees_only_today(before: App, after: App) -> Bool {
  every day: Day {
    day == after.day or after.seen_on(day) == before.seen_on(day)
  }
}

fn App.go_to(edit self, day: Day) {
  proved require day <= @customer.last_day() and day <= @day + 1

  @day = day
  if day == 0 { @is_lit = false }
  @is_running = false
  @refusal = none
  if day > 0 {
    if day > @seen.size { @seen.push(@haircut.snips) } else { @seen[day - 1] = @haircut.snips }
    @tried.add(@haircut.snips)
  }
}

pub fn App.step_forward(edit self) {
  claim @haircut == old @haircut
  claim @day == min(old @day + 1, @customer.last_day()) and sees_only_today(old self, self)

  if @day < @customer.last_day() { @go_to(@day + 1) }
}

pub fn App.step_back(edit self) {
  claim @haircut == old @haircut
  claim @day == max(old @day - 1, 0) and sees_only_today(old self, self)

  if @day > 0 { @go_to(@day - 1) }
}

pub fn App.rewind(edit self) {
  claim @haircut == old @haircut and @day == 0
  claim sees_only_today(old self, self)

  @go_to(0)
}

// Takes one step of a run, which stops at the next occasion.
pub fn App.run_one_day(edit self) {
  claim @haircut == old @haircut
  claim @day == min(old @day + 1, @customer.last_day()) and sees_only_today(old self, self)
  claim @is_running == every booking in @customer.bookings { booking.day != @day }

  @step_forward()
  @is_running = @todays_booking() is none
}

// Starts a run, or skips to the end of one. After the last occasion it goes back to the chair.
pub fn App.go_on(edit self) {
  claim @haircut == old @haircut
  claim terminates

  // It never passes an occasion.
  claim every booking in @customer.bookings { not (old @day < booking.day < @day) }
  claim if old @day == @customer.last_day() {
    @day == 0
  } else if old @is_running {
    @day > old @day and any booking in @customer.bookings { booking.day == @day }
  } else {
    @day == old @day + 1
  }

  claim @is_running == (@day > 0 and every booking in @customer.bookings { booking.day != @day })

  // It marks no day that it doesn't reach, and forgets none.
  claim every day: Day {
    day == @day or old @day < day < @day or @seen_on(day) == (old self).seen_on(day)
  }

  if @day == @customer.last_day() { return @rewind() }
  if not @is_running { return @run_one_day() }
  while @is_running {
    invariant if @is_running { @day < @customer.last_day() }

    // No occasion has been passed, and the run only goes on if today isn't one.
    invariant every booking in @customer.bookings {
      not (old @day < booking.day < @day + if @is_running { 1 } else { 0 })
    }

    invariant every day: Day {
      old @day < day <= @day or @seen_on(day) == (old self).seen_on(day)
    }

    decreases @customer.last_day() - @day

    @run_one_day()
  }
}

pub fn App.todays_booking(self) -> Booking? {
  @customer.bookings.first_where(booking => booking.day == @day)
}

pub fn App.verdict(self, booking: Booking, request: Request) -> Verdict {
  claim never panics
  claim if result is :current(is_met) {
    is_met == request.is_met_by(Picture.of(@haircut, booking.day))
  }

  claim if booking.day == @day and @day > 0 { result is :current(_) }
  claim (result is :current(_)) == @has_seen(booking.day)
  claim (result is :unseen) == (@seen_on(booking.day) is none)
  claim if result is :outdated(was_met) {
    @seen_on(booking.day) is some(cut)
      and Haircut.of(@haircut.hair, cut) is some(earlier)
      and was_met == request.is_met_by(Picture.of(earlier, booking.day))
  }

  cut = @seen_on(booking.day) else return :unseen
  last_seen = Haircut.of(@haircut.hair, cut) else panic("only a haircut that was given is seen")
  is_met = request.is_met_by(Picture.of(last_seen, booking.day))
  if cut == @haircut.snips { :current(is_met) } else { :outdated(is_met) }
}

fn App.has_seen_every_booking(self) -> Bool {
  @customer.bookings.all(booking => @seen_on(booking.day) == @haircut.snips)
}

pub fn App.is_delighted(self) -> Bool {
  // Nobody leaves happy and is then let down on the day.
  claim if result {
    every booking in @customer.bookings {
      every request in booking.requests { request.is_met_by(Picture.of(@haircut, booking.day)) }
    }
  }

  // A full set of up-to-date ticks is all that it takes.
  claim result == every booking in @customer.bookings {
    every request in booking.requests { @verdict(booking, request) == :current(true) }
  }

  @has_seen_every_booking() and all_met(@customer.bookings, @haircut)
}

pub fn App.call_next_customer(edit self) {
  claim (@number != old @number) == (old self).is_delighted()
  claim if (old self).is_delighted() {
    identical(self, App.new(old @seed, old @number + 1))
  } else {
    identical(self, App { ..old self, refusal: :not_finished })
  }

  if @is_delighted() { self = App.new(@seed, @number + 1) } else { @refusal = :not_finished }
}

pub spec fn picks_a_lock(move: Move) -> Bool {
  move is :select(_) | :select_next | :select_previous
}

// Says that nothing differs but the selection, the light and the message about a refused key.
pub spec fn App.is_same_game_as(self, other: App) -> Bool {
  identical(self, App { ..other, selected: @selected, is_lit: @is_lit, refusal: @refusal })
}

pub fn App.make(edit self, move: Move) {
  claim if move is not :call_next { @seed == old @seed and @number == old @number }

  // A try is counted just when a haircut is out of the chair for the first time.
  claim if move is not :call_next {
    @tried.size
        == old @tried.size + if @day > 0 and not (old @tried).has(@haircut.snips) { 1 } else { 0 }
      and every cut: Cut {
        @tried.has(cut) == ((old @tried).has(cut) or (@day > 0 and cut == @haircut.snips))
      }
  }

  // A hint is counted just when it's asked for, and only the first time for each lock.
  claim if move is :ask_for_hint {
    @hinted.size == old @hinted.size + if (old @hinted).has(@selected) { 0 } else { 1 }
  } else if move is not :call_next {
    identical(@hinted, old @hinted)
  }

  // Picking a lock lights it until it's put out, or the customer is back in the chair.
  claim @is_lit
    == (@day > 0 and (picks_a_lock(move) or (old @is_lit and move is not :put_out_light)))
  claim if not picks_a_lock(move) and @number == old @number { @selected == old @selected }

  // The light changes nothing in the game, and doesn't stop days that are running.
  claim if picks_a_lock(move) or move is :put_out_light { @is_same_game_as(old self) }

  match move {
    :select(lock) => @select(lock)
    :select_next => @select_next()
    :select_previous => @select_previous()
    :put_out_light => @put_out_light()
    :snip => @snip()
    :take_back_snip => @take_back_snip()
    :ask_for_hint => @ask_for_hint()
    :step_forward => @step_forward()
    :step_back => @step_back()
    :rewind => @rewind()
    :run_one_day => @run_one_day()
    :go_on => @go_on()
    :call_next => @call_next_customer()
  }
}
