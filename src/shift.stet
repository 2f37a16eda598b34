// A shift of six customers, and the tips that they pay. This module knows nothing about the screen
// or the disk.
import json { Json }
import ./app { App, Move, SavedGame, picks_a_lock }
import ./booking { all_met }
import ./flaw { Flaw }
import ./tips { Tally, full_tip, least_tip }

pub const customer_count = 6
pub const top_total = customer_count * full_tip

pub type Total = Int where 0 <= it <= top_total

// This is 0 until a shift has been finished.
pub type Best = Total where it == 0 or it >= customer_count * least_tip

pub type Shift {
  pub readonly seed: Int,
  // The customers who have paid and left, in order.
  pub readonly paid: List<Tally> = [],
  // The game with the present customer. It's none at closing time.
  pub readonly app: App?,
  // The best total of the shifts before this one.
  pub readonly earlier_best: Best,
}
  // The customers come in order, and each one before the present one has paid once.
  claim if @app is some(app) {
    app.seed == @seed and app.number == @paid.size + 1 and app.number <= 6
  } else {
    @paid.size == 6
  }
  claim every tally in @paid { tally.tries > 0 }
  // A customer's tip never rises.
  claim every method {
    if old @app is some(before) and @app is some(after) and after.number == before.number {
      after.tally().tip() <= before.tally().tip()
    }
  }
  // Until closing time, nothing is paid but the tip of a customer whose requests are all met.
  claim every method {
    if old @app is some(app) and @paid != old @paid {
      all_met(app.customer.bookings, app.haircut) and @paid == old @paid + [app.tally()]
    }
  }

pub fn Shift.new(seed: Int, earlier_best: Best = 0) -> Shift {
  claim result.seed == seed and result.paid.is_empty() and result.earlier_best == earlier_best
  claim result.takings() == 0 and result.best() == earlier_best
  claim result.app is some(app) and identical(app, App.new(seed, 1))

  Shift { seed, app: App.new(seed, 1), earlier_best }
}

pub fn Shift.takings(self) -> Total {
  claim result == @paid.sum(tally => tally.tip())

  @paid.sum(tally => tally.tip())
}

// Returns the best total of any finished shift, which may be this one.
pub fn Shift.best(self) -> Best {
  if @app is none { max(@earlier_best, @takings()) } else { @earlier_best }
}

pub table rank(total: Total) -> Str {
  0..=59  => "Apprentice"
  60..=99 => "Barber"
  else    => "Master barber"
}

fn seed_after(seed: Int) -> Int {
  if seed == Int.max_value() { 0 } else { seed + 1 }
}

pub fn Shift.make(edit self, move: Move) {
  // Sending off a delighted customer pays the tip as it stands. Nothing else pays or moves on.
  claim if old @app is some(app) {
    @seed == old @seed
      and if move is :call_next and app.is_delighted() {
        @paid == old @paid + [app.tally()]
          and @takings() == (old self).takings() + app.tally().tip()
      } else {
        @paid == old @paid
      }
  }

  // The customer stays until paid, and the next one starts afresh.
  claim if old @app is some(before) and @app is some(after) {
    if @paid == old @paid {
      after.customer == before.customer
    } else {
      identical(after, App.new(@seed, before.number + 1))
    }
  }

  // The light costs nothing, and changes nothing in the game.
  claim if old @app is some(before) and (picks_a_lock(move) or move is :put_out_light) {
    @app is some(after) and after.is_same_game_as(before)
  }

  // No move does anything at the till, so a key that's pressed once too often is harmless.
  claim if old @app is none { identical(self, old self) }

  // The best total is never lost, and only a finished shift beats it.
  claim @best() == max((old self).best(), if @app is none { @takings() } else { 0 })

  edit app = @app else return
  if not (move is :call_next and app.is_delighted()) { return app.make(move) }
  @paid.push(app.tally())
  if @paid.size < customer_count { app.call_next_customer() } else { @app = none }
}

pub fn Shift.start_next(edit self) {
  // It only works at the till, and keeps just the best total.
  claim if old @app is none {
    identical(self, Shift.new(seed_after(old @seed), (old self).best()))
  } else {
    identical(self, old self)
  }

  claim @best() == (old self).best()

  if @app is none { self = Shift.new(seed_after(@seed), @best()) }
}

// All that a shift's file keeps. The customer's number, the tips and the takings follow from it.
pub data SavedShift { seed: Int, earlier_best: Best, paid: List<Tally>, game: SavedGame? }
pub SavedShift is Json { is_saved = true }

pub fn Shift.saved(self) -> SavedShift {
  SavedShift { seed: @seed, earlier_best: @earlier_best, paid: @paid, game: @app?.saved() }
}

pub fn Shift.resume(saved: SavedShift) -> Shift {
  arrived = saved.paid.size + if saved.game is none { 0 } else { 1 }
  if arrived > customer_count { fail Flaw.seventh_customer }
  if arrived < customer_count and saved.game is none { fail Flaw.early_closing }
  if saved.paid.any(tally => tally.tries == 0) { fail Flaw.unearned_tip }

  app: App? = if saved.game is some(game) { App.resume(saved.seed, arrived, game) } else { none }
  Shift { seed: saved.seed, paid: saved.paid, app, earlier_best: saved.earlier_best }
}
